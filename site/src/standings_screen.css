.period { --gap: 1.5rem }
.summary { display: grid; grid-template-columns: repeat(auto-fit, minmax(min(22rem, 100%), 1fr)); gap: 1.5rem 2.5rem; align-items: center }
.summary .figure { font-size: 2.4rem }
.placed { display: inline-flex; gap: 0.75rem; align-items: center }
.place { min-width: 1.25rem; font: 700 1.15rem var(--font-heading); color: var(--muted-foreground) }
.stats { grid-template-columns: repeat(3, auto) }
