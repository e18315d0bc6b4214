.bag-cell {
  display: flex;
  align-items: center;
  gap: 0.8rem;
  padding-block: 0.3rem;
  line-height: 1.3;
}

.bag-cell figure {
  flex: none;
  width: 4.2rem;
  margin: 0;
  padding: 0.2rem;
  border-radius: 0.5rem;
  background: var(--stage);
}

small { display: block; color: var(--muted-foreground); }
