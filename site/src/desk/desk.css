.desk {
  display: grid;
  grid-template-columns: minmax(0, 1fr);
  gap: 1.4rem;
  max-width: 76rem;
  margin: auto;
  padding: 1.5rem 1rem 3rem;
}

.gate { justify-self: center; width: min(100%, 26rem); margin-top: 8vh; }
.gate small { color: var(--muted-foreground); font-style: italic; font-weight: 400; }
.gate button { width: 100%; min-height: 2.7rem; }

header {
  display: flex;
  flex-wrap: wrap;
  align-items: center;
  justify-content: space-between;
  gap: 0.8rem;
  outline: none;
  overflow-wrap: anywhere;
}

header h2 { font-size: 1.7rem; }

.pair { display: grid; grid-template-columns: minmax(0, 1fr); align-items: start; gap: 1.4rem; }

@media (width > 60rem) {
  .pair { grid-template-columns: minmax(0, 1fr) 24rem; }
}
