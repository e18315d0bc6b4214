section { outline: none; }
.state { vertical-align: middle; }
.trouble { display: grid; gap: 0.3rem; overflow-wrap: anywhere; }
.trouble p { margin: 0; }
