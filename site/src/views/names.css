form { display: flex; flex-flow: row wrap; align-items: end; gap: 0.75rem; max-width: none }
form button { align-self: end }
label { flex: 1 1 14rem }
[role="alert"] { flex-basis: 100%; margin: 0 }
