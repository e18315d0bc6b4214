.bag { display: block; width: 100%; stroke-linejoin: round; --edge: #1b1d22; }
.bag > g { transform-origin: 50px 96px; transition: scale 0.25s; }
.bulk-small { scale: 0.68; }
.bulk-medium { scale: 0.84; }
.on-floor { translate: 0 7px; }

.body { stroke: var(--edge); stroke-width: 2; transition: fill 0.25s; }
.unpainted { fill: #e6e0d2; }
.handles { fill: none; stroke: var(--edge); stroke-width: 3.4; stroke-linecap: round; }
.seams { fill: none; stroke: #0006; stroke-width: 1.6; stroke-linecap: round; }
.seams.pale { stroke: #fff5; }
.wheel { fill: var(--edge); }
.hub { fill: #c3c9d1; }

.ribbon { fill: #ff4f8b; stroke: var(--edge); stroke-width: 1.2; }
.strap { fill: none; stroke: #ffd21f; stroke-width: 8; }
.strap-stripe { fill: none; stroke: #8a3ffc; stroke-width: 3; }
.stickers { stroke: white; stroke-width: 1.4; }

.fabrics { position: absolute; width: 0; height: 0; }
.print { fill: #fffa; }
.shade { fill: #0004; }
.pattern-stripes { fill: url(#stripes); }
.pattern-dots { fill: url(#dots); }
.pattern-checks { fill: url(#checks); }
