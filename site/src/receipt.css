.receipt {
  padding: 1.75rem 1.75rem 2.5rem;
  border-top: 5px solid var(--slate);
  background: var(--ticket);
  mask: var(--torn-edge);
}
.stamp {
  align-self: start;
  justify-self: start;
  padding: 0.1rem 0.8rem;
  border: 3px double;
  border-radius: 6px;
  color: var(--success);
  font-size: 1.3rem;
  font-weight: 700;
  letter-spacing: 0.14em;
  text-transform: uppercase;
  rotate: -3deg;
}
.stamp.failed { color: var(--destructive) }
h2 { font-size: 1.7rem }
.checks, .awards { margin: 0; padding: 1.1rem 0 0; border-top: 1px dashed var(--input) }
.checks { display: grid; gap: 0.9rem; list-style: none }
.checks li { display: flex; gap: 0.75rem; align-items: center; margin: 0 }
.checks :global(svg) { flex: none; width: 1.6rem; height: 1.6rem; color: var(--success) }
.checks .missed :global(svg) { color: var(--destructive) }
.figures { display: block; color: var(--muted-foreground) }
.awards { --gap: 0.5rem }
.award { display: flex; justify-content: space-between; gap: 1rem; font: 1.3rem var(--font-heading) }
.award b { flex: none }
