/* No ride has more than 38 moves, so there are at most four rows. */
.strip { display: grid; grid-template-columns: repeat(12, minmax(0, 1fr)); gap: 2px; }

.mark {
  display: grid;
  gap: 0;
  place-content: center;
  min-width: 0;
  height: 2.2rem;
  min-height: 0;
  padding: 0;
  border-radius: 6px;
  background: var(--panel);
  color: var(--quiet);
  line-height: 1;
  text-align: center;
  touch-action: manipulation;
}
.mark small { color: inherit; font-size: 0.62rem; line-height: 1; }
.mark b { font-size: 0.8rem; }
.mark:hover { filter: brightness(1.3); }
.mark[aria-current] { box-shadow: 0 0 0 2px white; z-index: 1; }

.free b { color: var(--priority); }
.costly { background: var(--taxi); color: #14142a; }
.losing { background: #d12b40; color: white; }
.losing b { scale: 1.4; }
.late { border: 1px dashed #5c6183; background: none; }
