.holder { display: inline-flex; align-items: center; gap: 0.4rem; min-width: 0 }
.holder :global(.avatar) { width: 1.5rem; height: 1.5rem; font-size: 0.65rem }
.holder > span:last-child { overflow: hidden; text-overflow: ellipsis; white-space: nowrap }
