section {
  display: grid;
  grid-template-columns: minmax(0, 1fr);
  gap: 0.5rem;
  padding-top: 0.75rem;
  border-top: 1px solid var(--border);
}

header, .stages { display: flex; flex-wrap: wrap; align-items: center; gap: 0.25rem 0.5rem }
h3 { margin: 0; font: 700 1.0625rem var(--font-serif) }
section > * { margin-block: 0; max-width: none }
p { margin: 0; max-width: none }
ins { background: var(--tint) }
small, .signature { color: var(--muted-foreground); overflow-wrap: anywhere }
.unchanged { margin-inline-start: auto }
.signature { font-size: 0.8125rem }
.words { white-space: pre-wrap; overflow-wrap: anywhere }

.half {
  display: grid;
  grid-template-columns: 1.75rem minmax(0, 1fr);
  align-items: baseline;
  overflow-wrap: anywhere;
}

fieldset { display: grid; gap: 0.5rem; min-width: 0 }

label {
  display: flex;
  align-items: start;
  gap: 0.625rem;
  padding: 0.5rem 0.75rem;
  border: 1px solid var(--border);
  border-radius: var(--radius);
}

label:has(:checked) { border-color: var(--primary) }
label > span { display: grid; min-width: 0 }
