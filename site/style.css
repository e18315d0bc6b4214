@import "stet/look";

@palette { color: #ffcc00; gray: warm; buttons: ink }

/* Black on yellow, like the signs in a Dutch airport. These two stay the same in the dark. */
:root {
  --yellow: #ffcc00;
  --ink: #1b1d22;
  --stage: light-dark(#efece4, #656a75);
  --font-sans: Frutiger, "Segoe UI", "Helvetica Neue", Arial, sans-serif;
  --font-code: ui-monospace, "Liberation Mono", monospace;
  --font-size: 1rem;
  --radius: 0.6rem;
}

.signboard {
  display: flex;
  align-items: center;
  gap: 0.75rem;
  padding: 0.7rem max(1rem, 50vw - 37rem);
  background: var(--yellow);
  color: var(--ink);
}

.signboard h1 { flex: 1; margin: 0; font-size: 1.45rem; font-weight: 700; line-height: 1.1; }
.signboard h1 span { display: block; font-size: 0.95rem; font-weight: 400; font-style: italic; }

.signboard :is(a, button) {
  display: flex;
  align-items: center;
  gap: 0.1rem 0.4rem;
  padding: 0.5rem 0.7rem;
  border-radius: 0.5rem;
  outline-color: var(--ink);
  color: inherit;
  font-size: 0.95rem;
  font-weight: 700;
  text-decoration: none;
  white-space: nowrap;
}

.signboard :is(a, button):hover { background: #0000001a; }

@media (width <= 36rem) {
  .signboard { gap: 0.5rem; }
  .signboard h1 { font-size: 1.2rem; }
  .signboard :is(a, button) { flex-direction: column; padding: 0.2rem; font-size: 0.7rem; }
  .signboard :is(a, button) svg { width: 1.25rem; height: 1.25rem; }
}

.pictogram {
  display: grid;
  flex: none;
  place-items: center;
  width: 2.75rem;
  height: 2.75rem;
  border-radius: 0.45rem;
  background: var(--ink);
  color: var(--yellow);
}

.pictogram svg { width: 1.8rem; height: 1.8rem; }

/* The form is on the left, and the search on the right. */
.hall {
  display: grid;
  align-items: start;
  gap: 1.75rem;
  max-width: 76rem;
  margin: auto;
  padding: 1.25rem 1rem 3rem;
}

.hall > *, .step > *, .sheet > * { min-width: 0; }
.step { display: grid; gap: 1.4rem; }

@media (width > 60rem) {
  .hall { grid-template-columns: 1fr 28rem; }
}

/* On a phone, the yellow sign lies along the bottom of the window. */
@media (width <= 60rem) {
  :root { scroll-padding-bottom: 5rem; }
  .hall { padding-bottom: 6rem; }
  .toasts { --toasts-inset: auto 1rem 5rem auto; }
}

.sheet {
  display: grid;
  gap: 0.9rem;
  max-width: none;
  padding: clamp(0.9rem, 3vw, 1.25rem);
  border: 1px solid var(--border);
  border-radius: 0.9rem;
  background: var(--card);
}

.sheet tr:not(:hover) { --row-background: var(--card); }
.sheet h2 { margin: 0; font-size: 1.2rem; line-height: 1.25; }
.hint { margin: 0; color: var(--muted-foreground); font-size: 0.92rem; }

.problem { margin: 0; color: light-dark(#b3261e, #ff9d94); font-size: 0.92rem; }

/* The desk's lock, and a report's cover. */
.gate { justify-self: center; width: min(100%, 26rem); margin-top: 8vh; }
.gate small { color: var(--muted-foreground); font-style: italic; font-weight: 400; }
.gate button { width: 100%; min-height: 2.7rem; }

/* Fields are tall enough for a tired thumb. */
.sheet :is(label > input:not([type="checkbox"]), select, .multi-select) { min-height: 2.7rem; }
.onward { justify-self: end; min-height: 2.9rem; padding-inline: 1.4rem; font-size: 1rem; }

/* A choice with a picture. A guess gets a dashed edge. */
.tile {
  display: grid;
  justify-items: center;
  align-content: start;
  gap: 0.15rem;
  padding: 0.4rem 0.2rem;
  border: 2px solid transparent;
  border-radius: 0.6rem;
  background: var(--stage);
  font-size: 0.88rem;
  line-height: 1.2;
  text-align: center;
}

.tile:hover { border-color: var(--muted-foreground); }

.tile[aria-pressed="true"] {
  border-color: var(--ink);
  background: #fff3bf;
  color: var(--ink);
  font-weight: 700;
}

.unsure .tile[aria-pressed="true"] { border-style: dashed; background: #fffbe8; }

.stop-0 { --stop: #1f66c1; }
.stop-1 { --stop: #c2500f; }
.stop-2 { --stop: #1c7d4d; }
.stop-3 { --stop: #8a45c6; }
.stop-4 { --stop: #c22f68; }
.stop-5 { --stop: #0d7785; }

.stop-badge {
  display: inline-grid;
  flex: none;
  place-items: center;
  width: 1.6rem;
  height: 1.6rem;
  border-radius: 0.35rem;
  background: var(--stop, #6b6f78);
  color: white;
  font-size: 0.9rem;
  font-weight: 700;
  print-color-adjust: exact;
}

.destination { display: flex; align-items: center; gap: 0.55rem; overflow-wrap: anywhere; }

@media print {
  .screen-only, .steps, .onward, aside, .signboard :is(a, button) { display: none !important; }
  .hall { display: block; }
}

@media (prefers-reduced-motion: reduce) {
  * { transition: none !important; }
}
