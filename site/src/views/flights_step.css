.welcome { margin: -0.3rem 0 0.3rem; }

.welcome strong {
  display: block;
  margin-bottom: 0.2rem;
  font-size: 1.5rem;
  line-height: 1.2;
  letter-spacing: -0.01em;
}

.route { display: flex; margin: 0.3rem 0 0; padding: 0; list-style: none; }

.route li {
  position: relative;
  display: grid;
  flex: 1;
  margin: 0;
  padding-top: 1.3rem;
  line-height: 1.2;
  text-align: center;
}

.route strong { font: 700 1.15rem var(--font-code); }

/* Each stop is a dot, with a dashed line back to the one before. */
.route li::after {
  content: "";
  position: absolute;
  z-index: 1;
  top: 0;
  left: calc(50% - 0.5rem);
  box-sizing: border-box;
  width: 1rem;
  height: 1rem;
  border: 3px solid;
  border-radius: 50%;
  background: var(--yellow);
}

.route li + li::before {
  content: "";
  position: absolute;
  top: calc(0.5rem - 1px);
  right: 50%;
  width: 100%;
  border-top: 2px dashed;
}

.origin { display: grid; grid-template-columns: 1fr auto auto; align-items: center; gap: 0.2rem 0.5rem; }
.origin .tile { align-content: center; min-width: 3.8rem; min-height: 2.7rem; font-size: 1rem; }
.origin .hint { grid-column: 1 / -1; }

.tag-field {
  display: flex;
  flex-wrap: wrap;
  align-items: start;
  justify-content: center;
  gap: 0.8rem 1.5rem;
}

.tag-field .stack { flex: 1 1 14rem; --gap: 0.5rem; }

.tag-field input {
  width: 100%;
  height: 3rem;
  font: 700 1.3rem var(--font-code);
  letter-spacing: 0.08em;
  text-transform: uppercase;
}

.receipt {
  display: grid;
  gap: 0.25rem;
  width: 10rem;
  padding: 0.5rem 0.8rem;
  border-radius: 0.3rem;
  background: white;
  box-shadow: 0 1px 6px #0004;
  font-family: var(--font-code);
  text-align: center;
  rotate: 3deg;
}

.receipt small { color: var(--ink); font-size: 0.7rem; }
.receipt mark { background: #fff3bf; color: var(--ink); font-weight: 700; }

.barcode {
  height: 1.8rem;
  background:
    repeating-linear-gradient(90deg, var(--ink) 0 2px, transparent 2px 7px),
    repeating-linear-gradient(90deg, var(--ink) 0 1px, transparent 1px 4px, var(--ink) 4px 6px, transparent 6px 17px);
}
