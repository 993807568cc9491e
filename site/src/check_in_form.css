.choices { display: grid; grid-template-columns: repeat(3, 1fr); gap: 0.5rem }
.choices button { min-height: 2.75rem; padding-inline: 0.25rem }

.choices [aria-pressed=true] {
  background: var(--card);
  box-shadow: inset 0 0 0 2px var(--primary-text);
  font-weight: 700;
}

.primary { width: 100%; min-height: 3rem; font-size: 1rem }
