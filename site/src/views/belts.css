.belts { display: grid; gap: 0.3rem; }
.belt { display: grid; grid-template-columns: 2.4rem 1fr; align-items: end; gap: 0.4rem; }
.code { font: 700 0.8rem var(--font-code); letter-spacing: 0.06em; }

ul {
  position: relative;
  display: grid;
  grid-template-columns: repeat(7, 1fr);
  margin: 0;
  padding: 0 0.2rem 6px;
  list-style: none;
}

/* The belt itself, with its rollers. */
ul::after {
  content: "";
  position: absolute;
  inset: auto 0 0;
  height: 8px;
  border-radius: 4px;
  background: radial-gradient(circle, #9aa0a8 1.6px, transparent 2.2px) 0 0 / 12px 8px var(--ink);
}

li {
  margin: 0;
  opacity: 0.16;
  filter: grayscale(1);
  scale: 0.8;
  transform-origin: bottom;
  transition: opacity 0.5s, filter 0.5s, scale 0.5s;
}

li:is(:hover, :focus-visible) { opacity: 0.6; filter: none; }
li.candidate { opacity: 1; filter: none; scale: 1; }
li.hers { border-radius: 0.5rem 0.5rem 0 0; background: var(--yellow); }

/* Beside the form, all eight belts have to fit in the window. */
@media (width > 60rem) {
  li :global(.bag) { max-height: max(1.8rem, (100vh - 25.5rem) / 8); }
}
