.shade-0 { --wall: #4b4a70; }
.shade-1 { --wall: #5d4866; }
.shade-2 { --wall: #3f5572; }
.shade-3 { --wall: #664d5a; }
.shade-4 { --wall: #45506e; }

.parapet { fill: color-mix(in oklab, var(--wall), white 11%); }
.roof { fill: var(--wall); }
.shadow { fill: #0b0c1a; opacity: 0.35; }
.timber { fill: #85665a; }
.lit { fill: #c9a673; opacity: 0.7; }
.panel { fill: #2c3a63; }
.seam { fill: none; stroke: var(--wall); stroke-width: 2; }
.lawn { fill: #2c4a4d; }
.leaves { fill: #3b6b5e; }
.crown { fill: #4a7d6a; }
