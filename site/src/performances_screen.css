.day {
  display: grid;
  align-content: start;
  gap: 4px;
  min-height: 6.5rem;
  padding: 6px;
  border: 1px solid var(--border);
  border-radius: var(--radius);
}
.day-off { border-style: dashed }
.today { border: 2px solid var(--primary); padding: 5px }
.date { color: var(--muted-foreground) }
.today .date { color: var(--primary-text); font-weight: 600 }

.ticket { display: grid; padding: 2px 2px 4px 8px; border-radius: 4px; background: var(--selected) }
.ticket .row { flex-wrap: nowrap; min-height: 1.75rem }
.guest { overflow: hidden; font-size: 0.85rem; text-overflow: ellipsis; white-space: nowrap }
.past .ticket, .ticket.canceled { background: var(--secondary); color: var(--muted-foreground) }
.canceled strong { text-decoration: line-through }
.canceled small { color: var(--destructive) }

/* On a phone the calendar is a list of the days that have performances. */
@media (width < 48rem) {
  .calendar { grid-template-columns: 1fr }
  .calendar :global(.weekday), .day-off { display: none }
  .day { min-height: 0 }
}
