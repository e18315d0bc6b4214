section { outline: none; }
.state { vertical-align: middle; }
