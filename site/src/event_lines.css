.timeline { margin: 0; padding: 0; list-style: none }

li {
  --tone: var(--muted-foreground);
  position: relative;
  margin: 0;
  margin-inline-start: 0.375rem;
  padding-block: 0 1rem;
  padding-inline: 1.25rem 0;
  border-inline-start: 2px solid var(--border);
}

li:last-child { border-color: transparent }

li::before {
  content: "";
  position: absolute;
  top: 0;
  inset-inline-start: calc(-0.375rem - 1px);
  width: 0.75rem;
  height: 0.75rem;
  border-radius: 50%;
  background: var(--tone);
}

small { display: block; margin-bottom: 0.25rem; line-height: 1 }
p { margin: 0 }
.remark { white-space: pre-wrap }
.tone-alarm { --tone: var(--destructive) }
.tone-exposure { --tone: var(--opened) }
.tone-relief { --tone: var(--success) }
