.ballot { display: grid; grid-template-columns: 1fr 1fr; gap: 0.75rem }
.ballot button { flex-direction: column; gap: 0.5rem; height: auto; padding: 1.1rem; font-size: 1.05rem }
.ballot button[aria-pressed=true] { background: var(--primary); color: var(--primary-foreground) }
.ballot :global(svg) { width: 1.75rem; height: 1.75rem }
.turnout { padding-top: 1rem; border-top: 1px dashed var(--border) }
