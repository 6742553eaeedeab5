rect { fill: transparent; }
path { fill: var(--rider); stroke: #14142a; stroke-width: 5; stroke-linejoin: round; paint-order: stroke; }
.open { cursor: pointer; }
.hinted rect { stroke: white; stroke-width: 6; animation: beckon 700ms infinite alternate; }

@keyframes beckon { to { opacity: 0.35; } }

@media (hover: hover) {
  .open:hover rect { fill: #ff4f9a2e; stroke: var(--rider); stroke-width: 3; }
}
