.stays, .stays li { display: grid; gap: 0.5rem; margin: 0; padding: 0; outline: none; }
.stay, .gap { padding: 0.8rem; border: 1px solid var(--border); border-radius: 0.6rem; }
.gap { border: 1px dashed; }

.stay { display: grid; gap: 0.5rem; min-width: 0; }
.stay header { display: flex; flex-wrap: wrap; align-items: center; gap: 0.5rem; }
.stay h3 { flex: 1 1 11rem; margin: 0; font-size: 1rem; }
.home { border-color: transparent; background: var(--muted); }

.nights { display: flex; align-items: center; gap: 0.25rem; }
.nights output { min-width: 4.2rem; text-align: center; }

.place { display: flex; flex-wrap: wrap; gap: 0.5rem 0.75rem; }
.place label { flex: 1 1 13rem; min-width: 0; font-size: 0.88rem; }
.place label:first-child { flex-grow: 12; }
.place :is(input, select) { width: 100%; font-size: 1rem; }

.add { justify-self: start; }
