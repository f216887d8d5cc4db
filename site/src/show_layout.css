.sections { display: flex; gap: clamp(1rem, 4vw, 1.75rem); overflow-x: auto; border-bottom: 1px solid var(--border) }
.sections a {
  display: flex;
  align-items: center;
  gap: 0.4rem;
  padding-block: 0.6rem;
  border-bottom: 2px solid transparent;
  color: var(--muted-foreground);
  font-weight: 500;
  text-decoration: none;
  white-space: nowrap;
}
.sections a:hover, .sections a[aria-current] { color: var(--foreground) }
.sections a[aria-current] { border-color: var(--primary) }
