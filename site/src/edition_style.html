<style>
  body { margin: 0; color: #1c1b19; font: 1.0625rem / 1.55 Charter, Georgia, serif }

  main {
    display: grid;
    grid-template-columns: repeat(auto-fit, minmax(18rem, 1fr));
    gap: 3rem;
    max-width: 70rem;
    margin: 3rem auto;
    padding: 0 1.5rem;
  }

  header {
    padding: 0.5rem 0;
    border-top: 6px solid #1d5c63;
    border-bottom: 1px solid;
    color: #1d5c63;
  }

  header, h2 { font: 700 0.8125rem sans-serif; letter-spacing: 0.1em; text-transform: uppercase }
  h1 { line-height: 1.15 }
  h2 { margin: 1.75rem 0 0.25rem; color: #1d5c63 }
  p { margin: 0 }
  h1, p { white-space: pre-wrap; overflow-wrap: anywhere }
  footer { margin-top: 2rem; color: #5d5a55; font-size: 0.875rem }

  /* A tab only reaches the next stop, which may be less than a space away. */
  .tab::before { content: "    " }
</style>
