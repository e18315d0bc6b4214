@import "stet/look";

@palette { color: #ffcc00; gray: warm; buttons: ink }

/* Black on yellow, like the signs in a Dutch airport. These two stay the same in the dark. */
:root {
  --yellow: #ffcc00;
  --ink: #1b1d22;
  --stage: light-dark(#efece4, #565b66);
  --font-sans: Frutiger, "Segoe UI", "Helvetica Neue", Arial, sans-serif;
  --font-code: ui-monospace, "Liberation Mono", monospace;
  --font-size: 1rem;
  --radius: 0.6rem;
}

.signboard {
  display: flex;
  align-items: center;
  gap: 0.75rem;
  padding: 0.7rem max(1rem, 50vw - 37rem);
  background: var(--yellow);
  color: var(--ink);
}

.signboard h1 { flex: 1; margin: 0; font-size: 1.45rem; font-weight: 700; line-height: 1.1; }
.signboard h1 span { display: block; font-size: 0.95rem; font-weight: 400; font-style: italic; }

.pictogram {
  display: grid;
  flex: none;
  place-items: center;
  width: 2.75rem;
  height: 2.75rem;
  border-radius: 0.45rem;
  background: var(--ink);
  color: var(--yellow);
}

.pictogram svg { width: 1.8rem; height: 1.8rem; }

@media (prefers-reduced-motion: reduce) {
  * { transition: none !important; }
}
