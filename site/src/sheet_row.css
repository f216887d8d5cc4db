.critic {
  display: grid;
  grid-template-columns: minmax(0, 2fr) minmax(0, 3fr);
  gap: 0.75rem 2rem;
  align-items: start;
  padding-block: 1rem;
  border-top: 1px solid var(--border);
  overflow-wrap: anywhere;
}
.critic :global(p) { max-width: none; margin: 0 }

.who { display: grid; gap: 0.35rem; justify-items: start; font-size: 0.9rem }
.name { display: flex; flex-wrap: wrap; align-items: center; gap: 0 0.5rem; width: 100% }
.name h3 { flex: 1 1 10rem; font-size: 1.05rem }
.place { display: flex; flex-wrap: wrap; align-items: center; gap: 0.25rem 0.5rem }

.topics { display: grid; gap: 0.6rem }
.topics > .link { justify-self: start }
.topic { display: flex; align-items: center; gap: 0.5rem }
.topic p { display: grid; flex: 1; justify-items: start }
.topic > :global(button), .name > :global(button) { flex: none }
.topic a { color: inherit; font-weight: 600; text-decoration: none }
.topic strong { color: var(--primary-text) }

@media (width < 48rem) {
  .critic { grid-template-columns: minmax(0, 1fr) }
}
