.show-cards {
  display: grid;
  grid-template-columns: repeat(auto-fill, minmax(min(100%, 26rem), 1fr));
  gap: 1.25rem;
}
.show-card { display: flex; flex-direction: column; overflow-wrap: anywhere }
.show-card > * { margin-block: 0 }
.show-card h3 { padding-top: 1rem; border-top: 1px solid var(--border) }
.show-card h2 { font: 700 1.5rem/1.2 var(--font-heading) }
.show-card > .button { align-self: start; margin-top: auto }

.figures { display: grid; grid-template-columns: repeat(4, auto); justify-content: space-between; gap: 0.75rem; margin: 0 }
.figures div { display: flex; flex-direction: column-reverse; justify-content: start }
.figures dd { margin: 0; font: 700 1.8rem/1.1 var(--font-heading); font-variant-numeric: lining-nums }
.figures dt { color: var(--muted-foreground); font-size: 0.8rem }
