.steps {
  display: flex;
  gap: 0.2rem;
  width: 100%;
  padding: 0.3rem;
  border: 0;
  border-radius: 0.9rem;
  background: var(--ink);
  box-shadow: none;
}

.steps :global([role="tab"]) {
  position: relative;
  flex: 1;
  justify-content: center;
  gap: 0.15rem 0.5rem;
  height: auto;
  margin: 0;
  padding: 0.55rem 0.3rem;
  border: 0;
  border-radius: 0.65rem;
  box-shadow: none;
  color: #e9e7e1;
}

.steps :global([role="tab"]:hover) { background: #ffffff22; }

.steps :global([role="tab"][aria-selected="true"]) {
  background: white;
  color: var(--ink);
  font-weight: 700;
}

.step-number {
  display: grid;
  place-items: center;
  width: 1.45rem;
  height: 1.45rem;
  border: 1.5px solid;
  border-radius: 50%;
  font-size: 0.8rem;
  line-height: 1;
}

/* This marks the step that has the most useful question. */
.beacon {
  position: absolute;
  top: 0.35rem;
  right: 0.35rem;
  width: 0.7rem;
  height: 0.7rem;
  border: 1.5px solid var(--ink);
  border-radius: 50%;
  background: var(--yellow);
}

.step { margin-top: 1.7rem; outline: none; }
.questions { display: grid; grid-template-columns: minmax(0, 1fr); gap: inherit; margin: 0; padding: 0; border: 0; }

@media (width <= 36rem) {
  .steps :global([role="tab"]) { flex-direction: column; font-size: 0.8rem; }
}
