.review { display: grid; gap: 0.35rem; }
.heading, .steps { display: flex; gap: 0.35rem; align-items: center; }
h3 { margin: 0 auto 0 0; color: var(--gap-ring); font-size: 1rem; white-space: nowrap; }

button { padding-inline: 0.6rem; border: 0; background: var(--panel); white-space: nowrap; touch-action: manipulation; }
button:enabled:hover { background: var(--panel-lit); }
.steps button { flex: auto; }
.resume { color: #ff9cc6; font-weight: 650; }
