header {
  display: flex;
  flex-wrap: wrap;
  align-items: center;
  justify-content: space-between;
  gap: 0.5rem;
}

small { display: block; color: var(--muted-foreground); }

.rank {
  display: inline-grid;
  place-items: center;
  width: 2.1rem;
  height: 2.1rem;
  border-radius: 50%;
  background: var(--muted);
  font-weight: 700;
}

.rank.first, .exact { background: var(--yellow); color: var(--ink); }

.evidence { display: flex; flex-wrap: wrap; align-items: center; gap: 0.3rem; padding-block: 0.3rem; }

.inside {
  background: light-dark(#dceafb, #1d3a5f);
  color: light-dark(#164a8c, #cfe3fb);
  white-space: normal;
}

/* It's the blue of the things that were found, made solid among the pale badges. */
.fit {
  padding: 0.25rem 0.6rem;
  background: light-dark(#164a8c, #9cc7fb);
  color: light-dark(white, var(--ink));
  font-size: 1rem;
  font-weight: 700;
  print-color-adjust: exact;
}

.soonest { display: grid; gap: 0.2rem; min-width: 8rem; }

.aside { background: var(--foreground); color: var(--background); white-space: normal; }
.choices { display: grid; gap: 0.3rem; padding-block: 0.3rem; }
section { outline: none; }

@media (width > 60rem) {
  section :global(.bag-cell), .soonest { min-width: clamp(12rem, 21vw, 17rem); }
}

.narrow { display: none; }

/* Where six columns don't fit, each match is a card whose parts have its whole width. */
@media screen and (width <= 60rem) {
  section :global(:is(table, tbody)) { display: block; min-width: 0; }
  section :global(thead), section :global(td)::before { display: none; }

  section :global(tbody tr) {
    display: grid;
    grid-template-columns: auto minmax(0, 1fr);
    align-items: center;
    gap: 0.3rem 0.7rem;
    height: auto;
    padding-block: 0.8rem;
    border-bottom: 1px solid var(--border);
  }

  section :global(tbody td) {
    display: block;
    grid-column: 1 / -1;
    width: auto;
    height: auto;
    padding: 0;
    border: 0;
    box-shadow: none;
    text-align: start;
  }

  section :global(tbody td:nth-child(1):not(:only-child)) { grid-area: 1 / 1; }
  section :global(tbody td:nth-child(2)) { grid-area: 1 / 2; }
  .narrow { display: inline; color: var(--muted-foreground); }
  .choices { grid-auto-flow: column; grid-auto-columns: 1fr; gap: 0.6rem; }
}
