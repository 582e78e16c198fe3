.rail {
  display: grid;
  grid-template-columns: repeat(auto-fill, minmax(min(16rem, 100%), 1fr));
  gap: 1.75rem 0;
  padding: 0;
  list-style: none;
  filter: drop-shadow(0 2px 3px #0002);
}
.rail:empty { display: none }
.empty { padding-top: 4rem; background: var(--steel) top / 100% 12px no-repeat; font: italic 1.2rem var(--font-heading) }
.below {
  display: grid;
  grid-template-columns: repeat(auto-fit, minmax(min(22rem, 100%), 1fr));
  gap: 2rem 3.5rem;
  align-items: start;
  margin-top: 2.5rem;
}
.endings > li { align-items: center }
.rules { display: grid; gap: 0.75rem; margin: 0; padding-inline-start: 1.5rem; color: var(--muted-foreground) }
.rules li { margin: 0 }
.rules li::marker { font: 700 1.1rem var(--font-heading); color: var(--primary-text) }
.rules b { color: var(--foreground) }
.alert { max-width: none; margin-bottom: 1.25rem }
