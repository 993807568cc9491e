.letter {
  max-width: 44rem;
  padding: clamp(1.25rem, 5vw, 3rem);
  border-top: 4px solid var(--opened);
}

.letter small { margin-top: 1rem; padding-top: 1rem; border-top: 1px solid var(--border) }
