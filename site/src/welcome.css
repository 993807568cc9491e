.welcome {
  display: grid;
  grid-template-columns: repeat(auto-fit, minmax(min(100%, 21rem), 1fr));
  gap: 2rem 4rem;
  place-content: center;
  align-items: center;
  max-width: 64rem;
  min-height: 100dvh;
  margin-inline: auto;
  padding: 2rem 1.25rem;
}

h1 { font-size: clamp(2rem, 5vw, 3rem); line-height: 1.1 }
ul { display: grid; gap: 1rem; margin-block: 0.5rem; padding: 0; font-size: 1.05rem }
li { display: grid; grid-template-columns: auto 1fr; gap: 0.875rem }
li :global(svg) { margin-top: 0.2em; color: var(--primary-text) }
