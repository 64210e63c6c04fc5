.matches { display: flex; flex-wrap: wrap; gap: 0.375rem; margin: 0; padding: 0; list-style: none }

.matches li {
  padding: 0.15rem 0.625rem 0.15rem 0.45rem;
  border-radius: 0.8rem;
  background: var(--wash);
  color: var(--ink);
  font-size: 0.8125rem;
  overflow-wrap: anywhere;
}

.matches :global(svg) { margin-inline-end: 0.25rem }
.equals { opacity: 0.7 }

.difference {
  display: grid;
  grid-template-columns: repeat(2, minmax(0, 1fr));
  gap: 0.125rem 2.25rem;
  padding: 0.5rem 0.75rem;
  border-radius: var(--radius);
  background: var(--wash);
}

h3 {
  margin: 0;
  display: flex;
  grid-column: 1 / -1;
  align-items: center;
  gap: 0.6rem;
  color: var(--ink);
  font: 600 0.875rem / 1.5 var(--font-sans);
}

.side {
  display: flex;
  flex-wrap: wrap;
  align-items: baseline;
  align-content: start;
  gap: 0.25rem 0.625rem;
  overflow-wrap: anywhere;
}

.side button {
  max-width: 100%;
  margin-inline-start: auto;
  height: auto;
  white-space: normal;
  overflow-wrap: anywhere;
}

.reading { color: var(--muted-foreground); font-size: 0.875rem }

@media (max-width: 44rem) {
  .difference { grid-template-columns: minmax(0, 1fr); gap: 0.375rem }
}
