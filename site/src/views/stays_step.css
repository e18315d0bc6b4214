.stay { display: grid; flex: 1; gap: 0.5rem; min-width: 0; padding-block: 0.3rem; }
.stay header { display: flex; flex-wrap: wrap; align-items: center; gap: 0.5rem; }
.stay h3 { flex: 1 1 11rem; margin: 0; font-size: 1rem; }
.home { padding: 0.8rem; border-radius: 0.6rem; background: var(--muted); }

.nights { display: flex; align-items: center; gap: 0.25rem; }
.nights output { min-width: 4.2rem; text-align: center; }

.place { display: flex; flex-wrap: wrap; gap: 0.5rem 0.75rem; }
.place label { flex: 1 1 13rem; min-width: 0; font-size: 0.88rem; }
.place label:first-child { flex-grow: 12; }
.place :is(input, select) { width: 100%; font-size: 1rem; }

.add { justify-self: start; }
