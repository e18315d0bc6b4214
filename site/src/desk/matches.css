header {
  display: flex;
  flex-wrap: wrap;
  align-items: center;
  justify-content: space-between;
  gap: 0.5rem;
}

small { display: block; color: var(--muted-foreground); }

.rank {
  display: inline-grid;
  place-items: center;
  width: 2.1rem;
  height: 2.1rem;
  border-radius: 50%;
  background: var(--muted);
  font-weight: 700;
}

.rank.first, .exact { background: var(--yellow); color: var(--ink); }

.evidence { display: flex; flex-wrap: wrap; gap: 0.3rem; padding-block: 0.3rem; }

.inside {
  background: light-dark(#dceafb, #1d3a5f);
  color: light-dark(#164a8c, #cfe3fb);
  white-space: normal;
}

.soonest { display: grid; gap: 0.2rem; min-width: 8rem; }

.aside { background: var(--foreground); color: var(--background); white-space: normal; }
.choices { display: grid; gap: 0.3rem; padding-block: 0.3rem; }
section { outline: none; }

@media (width > 60rem) {
  section :global(.bag-cell), .soonest { min-width: 16rem; }
}
