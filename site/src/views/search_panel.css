aside { display: grid; gap: 0.7rem; }
aside > .hint { font-size: 0.8rem; text-align: center; }

.stage { padding: 0.7rem 1rem 1rem; border-radius: 0.9rem; background: var(--stage); }

.stage header {
  display: flex;
  align-items: center;
  justify-content: space-between;
  gap: 1rem;
  margin-bottom: 0.4rem;
}

.tally { display: flex; align-items: center; gap: 0.7rem; margin: 0; line-height: 1.25; }
.tally strong { font-size: 3.2rem; font-weight: 700; line-height: 1; letter-spacing: -0.04em; }
.tally span { max-width: 10.5rem; }

.news { margin: 0 0 0.5rem; font-size: 0.9rem; }

.portrait {
  flex: none;
  width: 4.4rem;
  margin: 0;
  padding: 0.2rem 0.4rem;
  border: 1px dashed;
  border-radius: 0.6rem;
}

.portrait figcaption { color: inherit; font-size: 0.75rem; margin: 0; text-align: center; }

@media (width > 60rem) {
  aside { position: sticky; top: 1rem; }
}
