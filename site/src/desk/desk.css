.desk {
  display: grid;
  grid-template-columns: minmax(0, 1fr);
  gap: 1.4rem;
  max-width: 76rem;
  margin: auto;
  padding: 1.5rem 1rem 3rem;
}

header {
  display: flex;
  flex-wrap: wrap;
  align-items: center;
  justify-content: space-between;
  gap: 0.8rem;
  outline: none;
  overflow-wrap: anywhere;
}

header h2 { margin: 0; font-size: 1.7rem; }

.pair { display: grid; grid-template-columns: minmax(0, 1fr); align-items: start; gap: 1.4rem; }

@media (width > 60rem) {
  .pair.both { grid-template-columns: minmax(0, 1fr) 24rem; }
}

.erase { justify-self: start; }

/* Controls are tall enough for a thumb. */
@media (width <= 60rem) {
  .desk :global(:is(.row, .choices) > :is(button, .button)), header > button, .erase { min-height: 2.7rem; }
}
