path { stroke-linecap: round; stroke-linejoin: round; }

.sticks { stroke: #d9a066; stroke-width: 3; }
path.noodles { fill: none; stroke: #ffe08a; stroke-width: 4; }
.bowl { fill: #f6f0ff; }
.bowl-band { stroke: #9a6bff; stroke-width: 3.5; }
.cheese { fill: #ffd766; }
.crust { fill: none; stroke: #d9873d; stroke-width: 7; }
.pepperoni { fill: #e03d34; }
.dough { fill: #fff3dc; }
.pleats { fill: none; stroke: #cfa976; stroke-width: 2.5; }

.spill { fill: url(#beam); opacity: 0.55; }
.porch {
  fill: color-mix(in oklab, var(--dish), #14142a 62%);
  stroke: var(--dish);
  stroke-width: 5;
  filter: drop-shadow(0 0 9px var(--dish));
}
.tag { fill: var(--dish); }
.moves-left { fill: #14142a; font-size: 24px; font-weight: 800; text-anchor: middle; }
.tick { fill: none; stroke: var(--dish); stroke-width: 8; }

.served .spill { opacity: 0; }
.served .porch { filter: none; opacity: 0.5; }

.burst { fill: none; stroke: var(--dish); stroke-width: 10; opacity: 0; animation: burst 600ms 150ms ease-out; }

@keyframes burst { from { opacity: 1; } to { scale: 2.6; } }
