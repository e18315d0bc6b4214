/* On a phone, the two days share a line and say which they are. The address has the whole of the next. */
@media screen and (width <= 40rem) {
  section :global(:is(table, tbody)) { display: block; min-width: 0; }
  section :global(thead) { display: none; }

  section :global(tr) {
    display: flex;
    flex-wrap: wrap;
    justify-content: space-between;
    gap: 0.25rem 0.5rem;
    height: auto;
    padding-block: 0.6rem;
    border-bottom: 1px solid var(--border);
  }

  section :global(td) { height: auto; padding: 0; border: 0; background: none; box-shadow: none; }
  section :global(td:nth-child(2)) { order: 1; width: 100%; }
  .lands::before { content: "Lands "; }
  .evening.planned::before { content: "Evening of "; }
  :is(.lands, .evening)::before { color: var(--muted-foreground); font-size: 0.85rem; font-weight: 400; }
}
