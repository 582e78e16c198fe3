.ladder { display: grid; gap: 1rem; margin: 0; padding: 0; list-style: none }
.ladder li { display: grid; grid-template-columns: auto 1fr auto; gap: 0.3rem 0.75rem; align-items: center; margin: 0 }
.amount { color: var(--muted-foreground) }
.track { grid-column: 2 / -1; height: 6px; border-radius: 3px; background: var(--accent) }
.bar { height: 100%; border-radius: inherit; background: var(--input) }
.best .offer { font-weight: 600 }
.best .amount { color: var(--primary-text); font-size: 1.15rem }
.best .bar { background: var(--chart-1) }
.struck { margin: 0; padding: 0; list-style: none; font-size: 0.9rem }
