.facts { display: grid; grid-template-columns: repeat(auto-fit, minmax(min(100%, 16rem), 1fr)); gap: 1rem }
.facts > div {
  display: grid;
  align-content: start;
  gap: 0.5rem;
  padding: 1rem;
  border-radius: var(--radius);
  background: var(--muted);
}
.facts dt { color: var(--muted-foreground); font-size: 0.85rem }
.facts dd { margin: 0 }
