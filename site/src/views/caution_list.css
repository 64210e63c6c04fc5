.caution {
  display: flex;
  gap: 0.6rem;
  margin: 0;
  padding-inline: 0.75rem;
  color: var(--ink);
  font-size: 0.875rem;
  overflow-wrap: anywhere;
}

.caution > :global(svg) { flex: none; margin-top: 0.15rem }
