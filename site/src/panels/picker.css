.levels { display: grid; grid-template-columns: repeat(auto-fill, minmax(min(8.6rem, 30%), 1fr)); gap: 0.5rem; margin-top: 0.5rem; }

.level {
  display: grid;
  gap: 0.25rem;
  align-content: space-between;
  justify-content: stretch;
  justify-items: center;
  padding: 0.5rem;
  border-radius: 12px;
  background: #ffffff0d;
  font-size: 0.88rem;
  text-align: center;
}
.level:hover { background: var(--panel-lit); }
.level[aria-current="true"] { box-shadow: inset 0 0 0 2px var(--rider); }
.level :global(svg) { width: 100%; height: 4.6rem; }
.name { font-weight: 600; }

.jams { display: grid; grid-template-columns: 1fr 1fr; gap: 0.5rem; }
.jams button { height: 3rem; border: 0; border-radius: 12px; background: #ffffff0d; color: var(--gap-ring); font-weight: 600; }
.jams button:hover { background: var(--panel-lit); }

@media (width < 500px) {
  .level { padding-inline: 0.2rem; font-size: 0.74rem; }
  .level :global(svg) { height: 3.6rem; }
}
