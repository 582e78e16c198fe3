/* On a phone the terms come first, so that a cook reads about allergies before bidding. */
.meal-columns { display: grid; gap: 1.5rem 2.5rem; align-items: start }
@media (min-width: 52rem) {
  .meal-columns { grid-template: auto 1fr / 1fr 1fr }
  .play { grid-area: 1 / 1 / 3 }
}
.terms { display: grid; grid-auto-flow: column; grid-auto-columns: 1fr; gap: 0.5rem; margin: 0 }
.terms dt { color: var(--muted-foreground) }
.terms dd { margin: 0; font: 700 1.5rem var(--font-heading) }
.brief { display: flex; gap: 0.6rem; padding-top: 1rem; border-top: 1px dashed var(--border) }
.brief span { white-space: pre-line }
.brief :global(svg) { flex: none; margin-top: 0.2rem; color: var(--muted-foreground) }
.steps { display: grid; grid-template-columns: repeat(4, 1fr); gap: 0.4rem; margin-bottom: 1.5rem; padding: 0; list-style: none }
.steps li { margin: 0; padding-top: 0.4rem; border-top: 4px solid var(--accent); color: var(--muted-foreground) }
.steps .reached { border-color: var(--chart-1) }
.steps [aria-current] { color: var(--foreground); font-weight: 600 }
