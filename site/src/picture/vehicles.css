path { stroke-linecap: round; stroke-linejoin: round; }

.beam { fill: url(#beam); opacity: var(--beam, 0); transition: opacity 150ms var(--turn-time); }
.shadow { fill: #05060f; opacity: 0.45; }
.tires { fill: #05060f; }
.body { fill: var(--paint); transition: fill 200ms; }
.roof { fill: color-mix(in oklab, var(--paint), white 28%); transition: fill 200ms; }
.glass { fill: #26263f; }
.roof-arrow { fill: none; stroke: #1b1a2b; stroke-width: 5; }
.headlights { stroke: #fffbe6; stroke-width: 5; }
.brake-lights { stroke: #e0233f; stroke-width: 5; }

.halo { fill: #ff4f9a33; stroke: var(--rider); stroke-width: 4; }
.wheels { stroke: #05060f; stroke-width: 9; }
.frame { fill: #fdf4f7; }
.handlebars { fill: none; stroke: #c9cbe6; stroke-width: 5; }
.arms { fill: none; stroke: #c9236d; stroke-width: 8; }
.box { fill: var(--rider); }
.strap { stroke: #ffd3e6; stroke-width: 4; }
.helmet { fill: white; stroke: #c9236d; stroke-width: 2; }
.visor { fill: none; stroke: #1b1a2b; stroke-width: 5; }
