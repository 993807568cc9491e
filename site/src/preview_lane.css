.lane { display: grid; gap: 0.5rem; padding-block: 0.375rem }
.row { min-height: 1.5rem }

/* After its delay, the bar is hatched until enough editors have confirmed. */
.track {
  position: relative;
  height: 0.75rem;
  border-radius: 3px;
  background: repeating-linear-gradient(135deg, var(--border) 0 4px, var(--muted) 4px 8px);
}

.confirmed .track, .open { background: var(--opened) }
.delay { height: 100%; border-radius: 3px 0 0 3px; background: var(--primary-text) }

.needle {
  position: absolute;
  inset-block: -0.25rem;
  width: 3px;
  margin-left: -1.5px;
  background: var(--foreground);
  box-shadow: 0 0 0 1px var(--background);
}

.swatch {
  display: inline-block;
  width: 1.25rem;
  height: 0.625rem;
  margin-inline-end: 0.375rem;
  border-radius: 3px;
}
