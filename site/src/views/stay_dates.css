.dates { display: flex; flex-wrap: wrap; gap: 0.5rem 0.75rem; }
label { flex: 1 1 9rem; min-width: 0; font-size: 0.88rem; }
label .problem { font-size: inherit; }
input { width: 100%; font-size: 1rem; }
