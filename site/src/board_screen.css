.rail {
  display: grid;
  grid-template-columns: repeat(auto-fill, minmax(min(16rem, 100%), 1fr));
  gap: 1.75rem 0;
  padding: 0;
  list-style: none;
}
.rail:empty { display: none }
.below {
  display: grid;
  grid-template-columns: repeat(auto-fit, minmax(min(22rem, 100%), 1fr));
  gap: 2rem 3.5rem;
  align-items: start;
  margin-top: 2.5rem;
}
.latest > li { align-items: center }
.rules { display: grid; gap: 0.75rem; margin: 0; padding-inline-start: 1.5rem; color: var(--muted-foreground) }
.rules li { margin: 0 }
.rules li::marker { font: 700 1.1rem var(--font-heading); color: var(--primary-text) }
.rules b { color: var(--foreground) }
