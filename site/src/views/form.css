main {
  display: grid;
  grid-template-columns: minmax(0, 1fr) 17.5rem;
  align-items: start;
  align-content: start;
  gap: 1rem 1.25rem;
  width: 100%;
  max-width: 88rem;
  margin-inline: auto;
  padding: 1.25rem 1.5rem 3rem;
}

header, .empty { grid-column: 1 / -1 }

header {
  display: flex;
  flex-wrap: wrap;
  align-items: center;
  justify-content: space-between;
  gap: 0.5rem 1rem;
}

hgroup { flex: 1 1 20rem }
hgroup p { max-width: none }
hgroup strong { color: var(--foreground); font-weight: 500 }
.pairs { display: grid; grid-template-columns: minmax(0, 1fr); gap: 0.75rem }

aside {
  position: sticky;
  top: 4.5rem;
  display: grid;
  gap: 0.75rem;
  padding: 1rem 1.125rem;
  border: 1px solid var(--border);
  border-radius: 12px;
  background: var(--sheet);
}

h2 {
  margin: 0;
  display: flex;
  align-items: baseline;
  justify-content: space-between;
  gap: 0.5rem;
  font: 700 1.25rem var(--font-serif);
}

.tally { color: var(--muted-foreground); font: 0.8125rem var(--font-sans) }
progress { width: 100% }

ol { margin: 0; padding: 0; list-style: none }

li {
  display: flex;
  flex-wrap: wrap;
  align-items: center;
  justify-content: space-between;
  gap: 0.25rem 0.5rem;
  padding-block: 0.45rem;
}

li + li { border-top: 1px solid var(--border) }
li a { color: inherit; text-decoration: none }
li a:hover { text-decoration: underline }

@media (max-width: 64rem) {
  main { grid-template-columns: minmax(0, 1fr); padding-inline: 0.75rem }
  aside { position: static }
}
