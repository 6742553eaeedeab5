/* It waits for the last move to play out. */
.veil {
  position: absolute;
  inset: 0;
  display: grid;
  place-items: center;
  border-radius: 14px;
  background: #0b0c1f80;
  animation: appear 250ms 350ms backwards;
}
.planning { background: #14142af2; font-size: 1.3rem; animation: none; }

.outcome {
  display: grid;
  gap: 0.6rem;
  justify-items: center;
  max-width: min(92%, 27rem);
  padding: clamp(1rem, 3vw, 1.8rem) clamp(1rem, 4vw, 2.4rem);
  border-radius: 18px;
  background: var(--panel);
  box-shadow: 0 20px 60px #000a;
  text-align: center;
  animation: grow 250ms 350ms backwards;
}
.outcome h2 { margin: 0; font-size: clamp(1.2rem, 3vw, 1.7rem); }
.outcome p { margin: 0 0 0.4rem; color: var(--quiet); }
.outcome .row { justify-content: center; }

.outcome :global(.stars) { font-size: clamp(2rem, 6vw, 3rem); }
.outcome :global(.earned) { display: inline-block; animation: pop 350ms 550ms backwards; }
.outcome :global(.earned:nth-child(2)) { animation-delay: 700ms; }
.outcome :global(.earned:nth-child(3)) { animation-delay: 850ms; }

@keyframes appear { from { opacity: 0; } }
@keyframes grow { from { scale: 0; } }
@keyframes pop { from { scale: 0; } 70% { scale: 1.35; } }
