input[type=range] { width: 100%; max-width: none }

.scale {
  display: grid;
  grid-template-columns: 1fr auto 1fr;
  color: var(--muted-foreground);
  font-size: 0.8125rem;
}

.scale > :last-child { text-align: end }
fieldset { display: flex; flex-flow: row wrap; gap: 0.5rem 1.5rem }
.outcome { margin-top: 1.75rem; column-gap: 3rem }
