.help { display: flex; flex-wrap: wrap; gap: 1rem 2rem; color: var(--quiet); }
ol { flex: 2 1 18rem; display: grid; gap: 0.7rem; margin: 0; padding-inline-start: 1.3rem; }
.help > div { flex: 1 1 11rem; }
strong { display: block; color: var(--foreground); }
p { margin-top: 0.8rem; font-size: 0.85rem; }
