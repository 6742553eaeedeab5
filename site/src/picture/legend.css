.legend { display: grid; grid-template-columns: 1fr 1fr; gap: 0.4rem 0.7rem; margin: 0; padding: 0; list-style: none; }
li { display: flex; gap: 0.5rem; align-items: center; margin: 0; color: var(--quiet); font-size: 0.78rem; line-height: 1.25; }
svg { flex: none; width: 2.5rem; border-radius: 8px; background: var(--asphalt); }
