<svg xmlns="http://www.w3.org/2000/svg" viewBox="0 0 32 32" stroke-width="3" stroke-linecap="round">
  <path d="M3 28Q7 7 29 4" fill="#fadfa8" stroke="#c9480c"/>
  <path d="M3 28Q21 24 29 4" fill="#fadfa8" stroke="#0b7480"/>
</svg>
