h2, h3 { margin: 0 }
h3 { color: var(--muted-foreground) }
.guests { display: flex; flex-wrap: wrap; gap: 0.5rem; margin: 0; padding: 0; list-style: none }
.guests li {
  display: flex;
  align-items: center;
  gap: 0.5rem;
  min-height: 2.5rem;
  margin: 0;
  padding: 0.25rem;
  border: 1px solid transparent;
  border-radius: 1.25rem;
}
.seated li { background: var(--secondary) }
.waiting li { border: 1px dashed var(--input) }
.guests li > :global(:not(.name)) { flex: none }
.name:last-child { padding-inline-end: 0.6rem }
.turn { padding-inline-start: 0.6rem; color: var(--muted-foreground) }
.add { display: grid; grid-template-columns: 1fr auto; gap: 0.5rem; align-items: start; padding-top: 1rem; border-top: 1px dashed var(--border) }
.add button { margin-top: 1.65rem }
.add :global(input) { width: 100% }
