.sign-off { display: flex; align-items: center; gap: 0.5rem; margin-inline-start: auto }
small { color: var(--muted-foreground); overflow-wrap: anywhere }

form { display: flex; flex-direction: row; align-items: end; gap: 0.5rem; max-width: none }
label { flex: 1; min-width: 0 }
form button { align-self: end }
