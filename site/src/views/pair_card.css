.pair {
  display: grid;
  grid-template-columns: minmax(0, 1fr);
  gap: 0.625rem;
  padding: 0.875rem 1.125rem 1rem;
  border: 1px solid var(--border);
  border-radius: 12px;
  background: var(--sheet);
  scroll-margin-top: 5rem;
}

header {
  display: flex;
  flex-wrap: wrap;
  align-items: center;
  gap: 0.5rem 0.75rem;
  min-height: 2rem;
}

h2 { margin: 0; font: 700 1.25rem / 1.2 var(--font-serif) }
.pair > :global(*) { margin-block: 0 }
.pair:focus { outline: none }
.reason { color: var(--muted-foreground); overflow-wrap: anywhere }

.halves { display: grid; grid-template-columns: repeat(2, minmax(0, 1fr)); gap: 0.75rem }

@media (max-width: 44rem) {
  .pair { padding-inline: 0.75rem }
  .halves { grid-template-columns: minmax(0, 1fr); gap: 0.5rem }
}
