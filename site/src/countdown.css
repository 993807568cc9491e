.countdown {
  --tone: var(--primary-text);
  display: grid;
  gap: 0.75rem;
  border-top: 4px solid var(--tone);
}

.overdue {
  --tone: var(--destructive);
  background: color-mix(in oklab, var(--tone) 5%, var(--card));
}

.figure { font: 700 clamp(1.6rem, 4vw, 2.4rem) / 1.1 var(--font-heading) }
.fuse { height: 0.5rem; overflow: hidden; border-radius: 1rem; background: var(--border) }
.fuse > div { height: 100%; background: var(--tone) }
dl { display: flex; justify-content: space-between; gap: 1rem; margin: 0 }
dl > :last-child { text-align: end }
dt { color: var(--muted-foreground); font-size: 0.8125rem }
dd { margin: 0; font-weight: 600 }
