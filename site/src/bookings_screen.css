h2 { margin: 0.75rem 0 0 }
.bookings { margin: 0; display: block; padding: 0; list-style: none }
.booking {
  display: grid;
  grid-template-columns: 9.5rem minmax(0, 1fr) 13rem 20rem;
  gap: 0.5rem 1.25rem;
  align-items: center;
  padding-block: 0.85rem;
  border-top: 1px solid var(--border);
  overflow-wrap: anywhere;
}
.seat { justify-self: start; padding: 0.35rem 0.6rem; border-radius: 4px; background: var(--selected); white-space: nowrap }
.expected { display: grid }
.actions { flex-wrap: nowrap; justify-content: end }

@media (width < 64rem) {
  .booking { grid-template-columns: 1fr }
  .actions { justify-content: start }
}
