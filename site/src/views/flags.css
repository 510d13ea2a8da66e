g { fill: currentColor; cursor: pointer }
text { font-size: 12.5px; font-weight: 650; text-anchor: middle }
g:hover text { text-decoration: underline }
