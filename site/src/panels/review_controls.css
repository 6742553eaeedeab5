.review { display: grid; gap: 0.35rem; }
.heading, .steps { display: flex; gap: 0.35rem; align-items: center; }
h3 { margin: 0 auto 0 0; color: var(--gap-ring); font-size: 1rem; white-space: nowrap; }

/* These are no larger on a touch screen, where the strip needs the room. */
.heading > :global(button), .steps button {
  min-height: 2.3rem;
  padding: 0 0.5rem;
  border: 0;
  background: var(--panel);
  font-size: 0.875rem;
  white-space: nowrap;
  touch-action: manipulation;
}
.heading > :global(button:hover), .steps button:enabled:hover { background: var(--panel-lit); }
.steps button { flex: auto; }
.resume { color: #ff9cc6; font-weight: 650; }
