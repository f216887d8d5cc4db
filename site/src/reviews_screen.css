.cuttings { display: grid; grid-template-columns: repeat(auto-fill, minmax(min(100%, 20rem), 1fr)); gap: 1.25rem }
.cutting { display: flex; flex-direction: column; overflow-wrap: anywhere }
.stars { font-size: 1.4rem }
blockquote { margin: 0; padding: 0; border: 0; color: inherit; font: 1.25rem/1.35 var(--font-heading) }
.source { display: grid; gap: 0.2rem; justify-items: start; margin-top: auto }
