.stage {
  position: relative;
  display: grid;
  grid-template: "seal when" auto "seal card" 1fr / 2rem minmax(0, 1fr);
  gap: 0.25rem 0.75rem;
  padding-bottom: 1.25rem;
}

/* A thread runs from each seal to the next. */
.stage:not(:last-child)::before {
  content: "";
  position: absolute;
  inset-block: 2rem 0;
  inset-inline-start: calc(1rem - 1px);
  border-inline-start: 2px solid var(--border);
}

.when {
  grid-area: when;
  display: flex;
  flex-wrap: wrap;
  align-items: center;
  gap: 0 0.625rem;
  min-height: 2rem;
}

.when small { color: var(--muted-foreground) }
.card { grid-area: card; --gap: 0.625rem; padding: 1rem }

.seal {
  grid-area: seal;
  display: grid;
  place-items: center;
  height: 2rem;
  border-radius: 50%;
  background: var(--primary);
  color: var(--primary-foreground);
}

.open .seal { background: var(--opened); color: #2b1a00 }

.open .card {
  border-color: var(--opened);
  background: color-mix(in oklab, var(--opened) 9%, var(--card));
}
