section { outline: none; }
.state { vertical-align: middle; }
.trouble { display: grid; gap: 0.3rem; }
.trouble p, .sent-to { margin: 0; overflow-wrap: anywhere; }
