.board { display: block; width: 100%; background: #343754; border-radius: 14px; }

.gap circle { fill: #4fd8ff1f; stroke: var(--gap-ring); stroke-width: 4; stroke-dasharray: 9 8.28; stroke-linecap: round; }
.taxi { --paint: var(--taxi); }
.rolling { --beam: 1; }
