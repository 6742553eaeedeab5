path { fill: none; stroke-linecap: round; stroke-linejoin: round; }

.curb { stroke: #5c6183; stroke-width: 107; }
.asphalt { stroke: var(--asphalt); stroke-width: 101; }
.alley { stroke: var(--asphalt); stroke-width: 62; }
.alley-dots { stroke: var(--rider); stroke-width: 6; stroke-dasharray: 0 25; opacity: 0.75; }

.lane-arrow { stroke: #6a7096; stroke-width: 6; }
.lane-line { stroke: #8b90b3; stroke-width: 3; }

.carpet { fill: #2fd67f38; stroke: var(--priority); stroke-width: 3; stroke-opacity: 0.7; }
.carpet-arrow { stroke: var(--priority); stroke-width: 6; }
.give-way { stroke: #e5485a; stroke-width: 5; }

.trail, .trail-mark { stroke: var(--rider); stroke-width: 76; opacity: 0.4; }

.tunnel-dark { fill: #07070f; }
.tunnel-lights { stroke: #f5c878; stroke-width: 5; stroke-dasharray: 0 14.6; }
