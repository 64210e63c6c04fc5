.revision {
  display: flex;
  flex-wrap: wrap;
  align-items: center;
  justify-content: space-between;
  gap: 0.25rem 1rem;
  padding: 0.5rem 0.75rem;
  border-radius: var(--radius);
  background: var(--wash, var(--muted));
}

h3 {
  margin: 0;
  display: flex;
  align-items: center;
  gap: 0.6rem;
  color: var(--ink, var(--muted-foreground));
  font: 600 0.875rem / 1.5 var(--font-sans);
}

.changes { flex-basis: 100%; min-width: 0; overflow-wrap: anywhere }
