.silences { display: flex; gap: 0.5rem; overflow-x: auto; padding-block: 0.25rem }
.silences a { flex: none }
.silences [aria-current] { background: var(--primary); color: var(--primary-foreground) }
.stats { display: grid; grid-template-columns: 2fr 1fr 1fr }
.address { display: block }
