.ring { fill: #4fd8ff1f; stroke: var(--gap-ring); stroke-width: 4; stroke-dasharray: 9 8.28; stroke-linecap: round; }

/* The rider goes first and the taxis follow, or the other way round when a move is taken back. */
.went-north { --from: 0 100px; }
.went-east { --from: -100px 0; }
.went-south { --from: 0 -100px; }
.went-west { --from: 100px 0; }
.went-north, .went-east, .went-south, .went-west {
  animation: slide var(--turn-time) ease-in-out var(--taxi-delay) backwards;
}
.rider > g { animation-delay: var(--rider-delay); }

.turned-1 { --from: -90deg; }
.turned-3 { --from: 90deg; }
.turned-1, .turned-3 { animation: turn var(--turn-time) ease-in var(--taxi-delay) backwards; }

@keyframes slide { from { translate: var(--from); } }
@keyframes turn { from { rotate: var(--from); } }
