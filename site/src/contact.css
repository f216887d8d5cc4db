.contact { display: flex; flex-wrap: wrap; gap: 0.25rem 1rem }
.contact a { display: inline-flex; align-items: center; gap: 0.35rem; overflow-wrap: anywhere }
