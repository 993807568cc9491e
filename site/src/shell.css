.account {
  display: flex;
  flex: 1;
  align-items: center;
  gap: 0.5rem;
  color: inherit;
  text-decoration: none;
}

nav a { position: relative }

.tally {
  position: absolute;
  top: 0.4rem;
  inset-inline-end: 0.4rem;
  min-width: 1.15rem;
  border-radius: 1rem;
  background: var(--primary);
  color: var(--primary-foreground);
  font: 700 0.7rem / 1.15rem var(--font-sans);
  text-align: center;
}

.urgent { background: var(--destructive); color: var(--background) }
