.controls { display: grid; grid-template-columns: auto 1fr; gap: 1rem; align-items: center; }

/* The layouts in style.css set the size of the keys. */
.pad {
  display: grid;
  grid-template: ". north ." var(--key) "west wait east" var(--key) ". south ." var(--key) / var(--key) var(--key) var(--key);
  gap: 4px;
}
.pad button {
  padding: 0;
  height: 100%;
  border: 0;
  border-radius: 12px;
  background: var(--panel);
  color: #7d81a8;
  font-size: 1.3rem;
  touch-action: manipulation;
}
.pad .open { background: var(--rider); color: #1d0813; }
.pad .open:hover { background: #ff77b1; }
.pad .hinted { box-shadow: 0 0 0 3px white, 0 0 18px white; z-index: 1; }
.pad .wait { grid-area: wait; font-size: 0.9rem; font-weight: 700; }
.north { grid-area: north; }
.south { grid-area: south; }
.west { grid-area: west; }
.east { grid-area: east; }

.tools { display: grid; gap: 0.35rem; }
.tools button { justify-content: start; padding-inline: 0.7rem; border: 0; background: var(--panel); touch-action: manipulation; }
.tools button:enabled:hover { background: var(--panel-lit); }
.tools :global(kbd.shortcut) { margin-inline-start: auto; }

@media (hover: none) {
  .tools :global(kbd.shortcut) { display: none; }
}
