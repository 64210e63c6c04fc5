.finalize { display: grid; justify-items: end; gap: 0.375rem; max-width: 24rem; text-align: end }

.papers { display: grid; grid-template-columns: repeat(2, minmax(0, 1fr)); gap: 1.5rem }

.paper {
  display: flex;
  flex-direction: column;
  min-height: 28rem;
  padding: clamp(1.25rem, 4vw, 3rem);
  background: #fff;
  box-shadow: 0 1px 2px #0002, 0 8px 28px #0001;
  color: #1c1b19;
  font: 1.0625rem / 1.55 var(--font-serif);
  overflow-wrap: anywhere;
}

.banner, h3 {
  color: #1d5c63;
  font: 700 0.8125rem var(--font-sans);
  letter-spacing: 0.1em;
  text-transform: uppercase;
}

.banner {
  position: relative;
  padding-block: 0.6rem;
  border-top: 6px solid;
  border-bottom: 1px solid;
}

.stamp {
  position: absolute;
  top: -0.2rem;
  right: 0.5rem;
  padding: 0.25rem 0.75rem;
  border: 2.5px solid;
  border-radius: 4px;
  background: #fff;
  color: #ab2318;
  font-size: 1.125rem;
  rotate: -6deg;
}

h2 { margin: 1.25rem 0 0; font: 700 1.875rem / 1.15 var(--font-serif) }
h3 { margin: 1.5rem 0 0.25rem }
.body { margin: 0 }
h2, .body { white-space: pre-wrap }
footer { margin-top: auto; padding-top: 2rem; color: #5d5a55; font-size: 0.875rem }

/* A tab only reaches the next stop, which may be less than a space away. */
.tab::before { content: "    " }

@media screen and (max-width: 44rem) {
  .papers { grid-template-columns: minmax(0, 1fr) }
  .finalize { justify-items: start; text-align: start }
}

@media print {
  .toolbar, .alert { display: none }
  .paper { padding: 0; box-shadow: none; font-size: 11pt }
  h2 { font-size: 17pt }
}
