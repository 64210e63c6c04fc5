.half { position: relative; display: grid; min-width: 0 }

/* The copy and the field have to wrap at the same words, so they share all that affects that. */
.marks, textarea {
  padding: 0.5rem 0.75rem 0.5rem 2.375rem;
  border: 1px solid var(--input);
  border-radius: var(--radius);
  font: 1rem / 1.65 var(--font-sans);
  font-kerning: none;
  font-variant-ligatures: none;
  white-space: pre-wrap;
  overflow-wrap: anywhere;
}

.marks { border-color: transparent; color: transparent }

/* This keeps an empty last line from collapsing. */
.marks::after { content: "\200b" }

textarea {
  position: absolute;
  inset: 0;
  width: 100%;
  height: 100%;
  min-height: 0;
  max-height: none;
  overflow: hidden;
  background: transparent;
  box-shadow: none;
  resize: none;
}

textarea:read-only { border-color: var(--border) }

textarea.stale { border: 1px dashed var(--warning) }

.language-tag { position: absolute; top: 0.85rem; left: 0.7rem }

mark {
  padding: 0;
  border-radius: 3px;
  background: var(--tint);
  box-shadow: 0 0 0 1px var(--tint);
  color: transparent;
}

/* A difference is underlined too, so that it doesn't rest on color. */

mark.tone-query, mark.tone-conflict {
  text-decoration: underline wavy var(--ink) 1px;
  text-underline-offset: 0.3em;
}
