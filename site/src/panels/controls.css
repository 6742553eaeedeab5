.controls { display: grid; grid-template-columns: auto 1fr; gap: 1rem; align-items: center; }

.pad {
  display: grid;
  grid-template: ". north ." var(--key) "west wait east" var(--key) ". south ." var(--key) / var(--key) var(--key) var(--key);
  gap: 4px;
  --key: 3.3rem;
}
.pad button {
  padding: 0;
  height: 100%;
  border: 0;
  border-radius: 12px;
  background: var(--panel);
  color: #7d81a8;
  font-size: 1.3rem;
  touch-action: manipulation;
}
.pad .open { background: var(--rider); color: #1d0813; }
.pad .open:hover { background: #ff77b1; }
.pad .hinted { box-shadow: 0 0 0 3px white, 0 0 18px white; z-index: 1; }
.pad .wait { grid-area: wait; font-size: 0.9rem; font-weight: 700; }
.north { grid-area: north; }
.south { grid-area: south; }
.west { grid-area: west; }
.east { grid-area: east; }

.tools { display: grid; gap: 0.35rem; }
.tools button { justify-content: start; padding-inline: 0.7rem; border: 0; background: var(--panel); touch-action: manipulation; }
.tools button:enabled:hover { background: var(--panel-lit); }
.tools :global(kbd.shortcut) { margin-inline-start: auto; }

/* Five buttons of a touch screen's usual height would push the pad out of a short window. */
@media (width < 800px), (height < 700px) {
  .tools { gap: 0.25rem; }
  .tools button { min-height: 2.2rem; padding-block: 0; }
}

/* A short upright window has room for two rows, so the arrows are laid out as on a keyboard. Undo
   and Restart are beside them, and the other tools make a third row. */
@media (360px <= width < 800px) and (orientation: portrait) and (height < 740px) {
  .controls { grid-template-columns: repeat(3, minmax(0, 1fr)); gap: 4px; align-items: stretch; }
  .pad {
    grid-area: span 2 / span 2;
    grid-template: ". north . wait" var(--key) "west south east wait" var(--key) / 1fr 1fr 1fr 1fr;
    margin-inline-end: 0.4rem;
    --key: 2.8rem;
  }
  .tools { display: contents; }
  .tools button { gap: 0.3rem; padding-inline: 0.45rem; font-size: 0.82rem; white-space: nowrap; }
}

@media (hover: none) {
  .tools :global(kbd.shortcut) { display: none; }
}
