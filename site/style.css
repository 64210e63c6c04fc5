@import "stet/look";

@palette { color: #1d5c63; gray: warm }

:root {
  --radius: 8px;
  --font-serif: "Iowan Old Style", Charter, Georgia, "Liberation Serif", serif;
  --font-heading: var(--font-serif);
  --desk: light-dark(#f5f2ec, #171615);
  --sheet: light-dark(#fff, #22211f);
  --background: light-dark(#fff, #22211f);
}

@media screen {
  body { background: var(--desk) }
}

/* The look's own buttons are gray, which is lost against the desk and the washes. */
.outlined { background: var(--sheet); box-shadow: inset 0 0 0 1px var(--border) }
.outlined:enabled:hover { background: var(--muted) }

.sheet {
  padding: 1rem 1.25rem;
  border: 1px solid var(--border);
  border-radius: 12px;
  background: var(--sheet);
}

/* The bar lines up with the form, which is wider than the look's own column. */
.shell > header { padding-inline: max(1.5rem, (100% - 85rem) / 2) }

.unreadable { margin: 1rem max(1.5rem, (100% - 85rem) / 2) 0 }

@media print {
  .shell > header, .unreadable { display: none }
}

/* A tone has an ink for words, a wash for backgrounds and a stronger tint for highlights. */
.tone-same {
  --ink: light-dark(#1c6640, #8fd9ad);
  --wash: light-dark(#edf7f0, #1d2c23);
  --tint: light-dark(#d8f0df, #22452f);
}

.tone-waiting { --tint: light-dark(#e7e4de, #3a3835) }

.tone-query {
  --ink: light-dark(#7d5200, #f0c674);
  --wash: light-dark(#fdf6e3, #30291a);
  --tint: light-dark(#fbe6a8, #574416);
}

.tone-conflict {
  --ink: light-dark(#ab2318, #ffa69c);
  --wash: light-dark(#fdf0ee, #35211f);
  --tint: light-dark(#fbd0ca, #682a24);
}

.language-tag {
  color: var(--muted-foreground);
  font-size: 0.6875rem;
  font-weight: 700;
  letter-spacing: 0.06em;
  text-transform: uppercase;
}

/* A working copy's changes need more room than a question does. */
dialog.opening { width: min(46rem, 100% - 1.5rem); max-width: none }
dialog.opening[open] { display: grid; grid-template-columns: minmax(0, 1fr); gap: 0.75rem }
dialog.opening > * { margin-block: 0 }
