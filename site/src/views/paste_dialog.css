.paste { width: 42rem; --code-min-height: 13rem; --code-max-height: 13rem }
form { grid-template-columns: minmax(0, 1fr); max-width: none }
.row { margin-top: 0.5rem }
.preview p { margin: 0; overflow-wrap: anywhere }
input { max-width: 12rem }
