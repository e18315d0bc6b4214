.chart { display: grid; gap: 0.3rem; }
.axis { margin: 0; font-size: 0.8rem; font-weight: 700; }

/* The three rows share one width, and scroll sideways together. */
.track {
  display: grid;
  grid-template-columns: max-content;
  padding-bottom: 0.3rem;
  overflow-x: auto;
}

.days { display: grid; grid-auto-flow: column; grid-auto-columns: 2.85rem; }

.day {
  display: grid;
  margin-inline: 2px;
  padding: 0.3rem 0;
  border-radius: 0.5rem;
  background: var(--stage);
  line-height: 1.15;
  text-align: center;
  outline-offset: -2px;
}

.day small { color: inherit; font-size: 0.72rem; }
.day[aria-pressed="true"] { background: var(--yellow); color: var(--ink); }

svg { width: 0; min-width: 100%; height: 5rem; }

path {
  fill: none;
  stroke: var(--stop);
  stroke-width: 2;
  opacity: 0.55;
  vector-effect: non-scaling-stroke;
}

path.picked { stroke-width: 5; opacity: 1; }

.bed b {
  display: block;
  margin-inline: 1px;
  padding: 0.2rem 0;
  border: 2px solid var(--stop);
  border-radius: 0.3rem;
  background: var(--stop);
  color: white;
  text-align: center;
}

.bed .unknown { border-style: dashed; background: none; color: var(--muted-foreground); }
.bed .nowhere { --stop: var(--muted-foreground); }

.forecast {
  margin: 0;
  padding: 0.7rem 0.9rem;
  border-radius: 0.6rem;
  background: var(--muted);
  font-weight: 700;
  overflow-wrap: anywhere;
}
