.sheets { flex-wrap: nowrap; min-width: 0; max-width: 100% }
.sheets :global([aria-current]) { border-color: var(--primary); background: var(--selected) }
.colleague { max-width: 7.5rem; overflow: hidden; text-overflow: ellipsis; white-space: nowrap }
.sheet { display: block; padding: 0; list-style: none }
.divider { margin: 0; padding-block: 2rem 0.75rem; font: 700 1.35rem/1.2 var(--font-heading) }
.divider.first { padding-top: 0 }
.find { max-width: 26rem }
.found > small { display: block; margin-top: 1rem }

/* The delay keeps quick answers from flickering. */
.found.stale { opacity: 0.5; transition: opacity 0s 0.3s }
