.strip { display: grid; grid-template-columns: repeat(auto-fit, minmax(0.9rem, 1fr)); gap: 12px 2px; padding-bottom: 10px }
.square {
  position: relative;
  display: grid;
  place-content: center;
  height: 1.7rem;
  border-radius: 3px;
  color: var(--muted-foreground);
  font-size: 0.7rem;
  font-variant-numeric: tabular-nums;
}
.mark-before { box-shadow: inset 0 0 0 1px var(--border) }
.mark-visit { background: var(--foreground); color: var(--background); font-weight: 600 }
.mark-waiting { background: var(--accent); color: var(--foreground) }
.mark-to_sell { background: var(--primary); color: var(--primary-foreground) }
.mark-canceled { border: 1px dashed var(--destructive); color: var(--destructive); text-decoration: line-through }

.dot, .free::after { width: 5px; height: 5px; border-radius: 50%; background: var(--muted-foreground) }
.flag, .last-call::after {
  width: 11px;
  height: 8px;
  border-radius: 0;
  background: var(--foreground);
  clip-path: polygon(50% 0, 100% 100%, 0 100%);
}
.free::after { content: ""; position: absolute; top: calc(100% + 3px); left: 50%; translate: -50% }

.key { display: flex; flex-wrap: wrap; gap: 0.25rem 1rem; color: var(--muted-foreground); font-size: 0.8rem }
.key span { display: flex; align-items: center; gap: 0.35rem }
.key .square { width: 0.8rem; height: 0.8rem }
