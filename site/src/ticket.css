/* Each ticket brings its own length of the steel rail, so a row of them shares one. */
li { display: grid; grid-template-rows: auto 1fr; margin: 0 }
li::before { content: ""; height: 12px; background: var(--steel) }
.ticket {
  position: relative;
  display: flex;
  flex-direction: column;
  gap: 0.4rem;
  margin-inline: 0.6rem;
  padding: 1.1rem 1.1rem 1.6rem;
  background: var(--ticket);
  mask: var(--torn-edge);
}
h3 { margin: 0; font: 700 1.25rem/1.2 var(--font-heading) }
h3 a { color: inherit; text-decoration: none }
h3 a::after { content: ""; position: absolute; inset: 0 }
.ticket:hover h3 { text-decoration: underline }
.best { flex: 1; margin-block: 0.4rem; padding-top: 0.75rem; border-top: 1px dashed var(--input) }
.price { font: 700 2.1rem/1.15 var(--font-heading) }
.dish { font: italic 1.1rem/1.3 var(--font-heading) }
.cue { padding: 0.5rem; border-radius: var(--radius); background: var(--secondary); text-align: center }
.cue.urgent { background: var(--primary); color: var(--primary-foreground); font-weight: 600 }
