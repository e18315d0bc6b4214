.question { position: relative; scroll-margin-block: 1.5rem; outline: none; }
header { display: grid; grid-template-columns: 1fr auto; align-items: center; gap: 0 0.75rem; }
header .hint { grid-column: 1 / -1; }

.not-sure { border-radius: 2rem; font-size: 0.9rem; }
.not-sure[aria-pressed="true"] { background: var(--foreground); color: var(--background); }

/* The highlight takes up no room, so nothing moves under her finger when it goes elsewhere. */
.best { border-color: var(--yellow); box-shadow: 0 0 0 3px var(--yellow), 0 6px 24px #ffcc0040; }

.flag {
  position: absolute;
  top: -0.85rem;
  left: 1rem;
  display: flex;
  align-items: center;
  gap: 0.3rem;
  padding: 0.1rem 0.6rem;
  border-radius: 0.35rem;
  background: var(--yellow);
  color: var(--ink);
  font-size: 0.8rem;
  font-weight: 700;
}
