.titles, .standing {
  display: grid;
  justify-items: start;
  gap: 0.125rem;
  padding-block: 0.375rem;
  white-space: normal;
  overflow-wrap: anywhere;
}

.titles button { height: auto; font-weight: 600; text-align: start; white-space: normal }
.stale, .lapsed { color: var(--warning); white-space: normal }
.actions { display: flex; justify-content: end; gap: 0.25rem }
