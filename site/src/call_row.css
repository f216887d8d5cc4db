.call {
  display: grid;
  grid-template:
    "value who when actions" auto
    "value more more more" auto / 4.25rem 15rem minmax(0, 1fr) 12.5rem;
  column-gap: 1.25rem;
  align-items: start;
  padding-block: 1rem;
  border-top: 1px solid var(--border);
}
.call p { max-width: none; margin: 0 }

.value { grid-area: value; display: grid; text-align: center }
.value strong { color: var(--primary-text); font: 700 2.1rem/1 var(--font-heading); font-variant-numeric: lining-nums }
.value small { color: var(--muted-foreground); font-size: 0.75rem }
.spent .value strong { color: var(--muted-foreground) }

.who h3 { font-size: 1.05rem }
.who { grid-area: who; display: grid; gap: 0.15rem; justify-items: start; overflow-wrap: anywhere }
.when { grid-area: when; display: grid; gap: 0.25rem }
.timing { display: flex; flex-wrap: wrap; justify-content: space-between; gap: 0 1rem; font-size: 0.82rem }
.timing span { color: var(--muted-foreground) }
.actions { grid-area: actions; display: flex; align-items: center; justify-content: end; gap: 0.5rem; min-height: 1.75rem }
.more { grid-area: more; display: flex; flex-wrap: wrap; align-items: center; column-gap: 1rem; font-size: 0.9rem }
.more > :global(*) { margin-top: 0.5rem }
.more > :global(.latest-note) { flex-basis: 100%; max-width: none; margin-bottom: 0 }
.more .badge { height: auto; white-space: normal }

@media (width < 64rem) {
  .call {
    grid-template: "value who" "when when" "more more" "actions actions" / 4rem minmax(0, 1fr);
    column-gap: 0.75rem;
  }
  .when, .actions { margin-top: 0.6rem }
  .actions { justify-content: start }
}
