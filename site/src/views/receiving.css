h2, h3, p, ul { margin: 0 }
h3 { font: 700 1.0625rem var(--font-serif) }
p, li { max-width: none; overflow-wrap: anywhere }
.summary:focus { outline: none }
.names { display: grid; gap: 0.5rem }
ul { display: grid; gap: 0.25rem; padding: 0; list-style: none }
small { color: var(--muted-foreground) }

footer { display: flex; flex-wrap: wrap; align-items: center; justify-content: end; gap: 0.5rem }
footer .alert { flex-basis: 100% }
footer small { flex: 1 1 100%; text-align: end }
