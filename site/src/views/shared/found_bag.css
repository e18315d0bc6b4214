.found, .facts { display: flex; flex-wrap: wrap; align-items: start; gap: 0.8rem 2rem; margin: 0; }
.facts > div { min-width: 0; }
dt { margin: 0; color: var(--muted-foreground); font-size: 0.92rem; font-weight: 400; }
dd { margin: 0; font-weight: 700; line-height: 1.6rem; overflow-wrap: anywhere; }
