.orders { display: grid; gap: 0.5rem; margin: 0; padding: 0; list-style: none; }

.ticket {
  display: grid;
  grid-template-columns: 2.4rem 1fr auto;
  gap: 0.15rem 0.7rem;
  align-items: center;
  margin: 0;
  padding: 0.5rem 0.8rem 0.5rem 0.6rem;
  border-radius: 12px;
  background: var(--panel);
}
.ticket svg { grid-row: span 2; width: 100%; }
.due { color: var(--dish); font-weight: 650; font-variant-numeric: tabular-nums; white-space: nowrap; }

.heat { grid-column: 2 / -1; height: 6px; border-radius: 3px; background: #ffffff1a; }
.heat div { height: 100%; border-radius: inherit; background: var(--dish); transition: width var(--turn-time); }

.served { background: color-mix(in oklab, var(--dish), var(--panel) 86%); }
.served .heat { opacity: 0.35; }
.urgent { box-shadow: inset 0 0 0 2px #ff5566; }
.urgent .due { color: #ff8b96; }
