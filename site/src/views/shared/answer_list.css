.described {
  display: flex;
  flex-wrap: wrap;
  align-items: center;
  justify-content: center;
  gap: 1rem 1.5rem;
}

figure {
  width: 10rem;
  margin: 0;
  padding: 0.8rem;
  border-radius: 0.6rem;
  background: var(--stage);
}

.answers {
  display: grid;
  flex: 1 1 15rem;
  grid-template-columns: auto 1fr;
  gap: 0.2rem 1.2rem;
  margin: 0;
}

dt { margin: 0; color: var(--muted-foreground); font-weight: 400; }
dt::first-letter { text-transform: uppercase; }
dd { margin: 0; overflow-wrap: anywhere; }
.muted { font-style: italic; }
