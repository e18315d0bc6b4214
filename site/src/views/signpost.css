.signpost {
  display: flex;
  align-items: center;
  gap: 0.8rem;
  width: 100%;
  padding: 0.65rem 0.7rem 0.65rem 1rem;
  border-radius: 0.9rem;
  background: var(--yellow);
  color: var(--ink);
  text-align: start;
}

.signpost:hover { background: #ffd83d; }
.words { display: grid; flex: 1; font-size: 0.85rem; line-height: 1.25; }
.words strong { font-size: 1.05rem; font-weight: 700; }
.count { display: none; }

@media (width <= 60rem) {
  .signpost {
    position: fixed;
    z-index: 5;
    inset: auto 0 0;
    border-radius: 0;
    box-shadow: 0 -2px 12px #0003;
  }

  .count {
    display: grid;
    padding-right: 0.8rem;
    border-right: 1px solid;
    font-size: 0.75rem;
    line-height: 1;
    text-align: center;
  }

  .count b { font-size: 1.7rem; }
  .words strong { font-size: 0.95rem; }
}
