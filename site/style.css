@import "stet/look";

@palette { color: #ff4f9a; gray: cool }

/* It's always night in this city. */
:root {
  color-scheme: dark;
  --asphalt: #191a2c;
  --taxi: #ffc629;
  --paint: var(--taxi);
  --rider: #ff4f9a;
  --gap-ring: #5fdcff;
  --priority: #3ddc8c;
  --panel: #22244a;
  --panel-lit: #30336a;
  --quiet: #b1b5da;
  --turn-time: 220ms;
}

/* These are shared by the map and its legend. */
.rolling { --beam: 1; }
.held { --paint: #ff9838; }

.noodles { --dish: #bb9bff; }
.pizza { --dish: #ff8f5e; }
.dumplings { --dish: #b9ec6b; }

html { background: radial-gradient(120% 90% at 30% 0%, #1d1c42, #0f1024) fixed #0f1024; }
body { background: none; }

/* The map is as large as the window's height allows. The tallest maps are 1.21 times as wide as high. */
.page {
  --map-width: max(24rem, (100dvh - 8.2rem) * 1.21);
  max-width: calc(var(--map-width) + 24.5rem);
  margin: 0 auto;
  padding: 0 1rem;
  background: none;
  outline: none;
}

.page > header { display: flex; gap: 0.3rem; align-items: center; height: 4.2rem; }
h1 { margin: 0 auto 0 0; font-size: 1.7rem; font-weight: 900; font-style: italic; color: var(--taxi); white-space: nowrap; }
h1 em { margin-left: 0.1em; padding: 0.05em 0.45em 0.1em 0.35em; border: 2px dashed; border-radius: 1em; color: var(--gap-ring); }

main {
  display: grid;
  grid-template: "stage title" auto "stage tip" auto "stage tickets" auto "stage buttons" auto "stage key" 1fr / minmax(0, 1fr) 21rem;
  gap: 0.9rem 1.5rem;
  align-items: start;
}
main.planning > :not(.stage), main.planning .commentary { visibility: hidden; }
.stage { grid-area: stage; }
.tickets { grid-area: tickets; container-type: inline-size; }
.buttons { grid-area: buttons; }
.key { grid-area: key; }
.map { position: relative; }
.reviewed .target { pointer-events: none; }
.commentary { min-height: 1.5em; margin: 0.7rem 0 0; font-size: 1.1rem; text-align: center; }
.commentary button { margin: -0.4rem 0 -0.4rem 0.6rem; }
.tip { grid-area: tip; margin: 0; color: var(--quiet); }

.title { grid-area: title; display: flex; gap: 1rem; justify-content: space-between; align-items: end; }
.title hgroup { display: block; }
.title h2 { margin: 0; overflow: hidden; font-size: 1.45rem; line-height: 1.2; text-overflow: ellipsis; }
.title p, .score dt { margin: 0; color: var(--quiet); font-size: 0.72rem; letter-spacing: 0.08em; text-transform: uppercase; }
/* In capitals, this longer caption would wrap and push the buttons down. */
.title .tighter { color: var(--taxi); letter-spacing: 0; text-transform: none; white-space: nowrap; }
.score { display: flex; gap: 0.9rem; margin: 0; text-align: right; }
.score div { display: block; }
.score dd { margin: 0; font-size: 1.45rem; font-weight: 700; line-height: 1.2; font-variant-numeric: tabular-nums; }

.veil button:not(.primary), .commentary button { border: 0; background: var(--panel-lit); }
dialog { width: 44rem; border: 0; border-radius: 18px; background: var(--panel); }
dialog > header { display: flex; align-items: center; justify-content: space-between; }
dialog > header h2 { margin: 0; }

/* A toast fits in the header, so that it covers nothing of a review. */
.toasts { --toasts-inset: 0 auto auto 0.6rem; width: 10rem; margin: 0; padding: 0.3rem 0; }
.toast { margin: 0; padding-block: 0.2rem; background: var(--panel-lit); }

@media (width < 800px), (height < 600px) {
  .page { max-width: 36rem; padding: 0 0.6rem 1rem; }
  .page > header { height: 3.3rem; }
  h1 { font-size: 1.25rem; }
  main { grid-template: "title" "tickets" "stage" "buttons" "tip" "key" / minmax(0, 1fr); gap: 0.55rem; }
  .title h2, .score dd { font-size: 1.15rem; }
  /* A small window can at least be scrolled to show the whole map and the line under it. */
  .map { max-width: calc((100svh - 3.5rem) * 1.21); margin-inline: auto; }
  /* There's always room for two lines, so that the buttons below don't move under a finger. */
  .commentary { min-height: 2.8em; margin-top: 0.45rem; font-size: 0.9rem; line-height: 1.4; }
}

/* In an upright window, the map gives way so that the riding buttons under it are in sight.
   `--rest` is the height of all that has to show with it. */
@media (360px <= width < 800px) and (orientation: portrait) {
  .map { --rest: 26.5rem; max-width: max(302px, (100svh - var(--rest)) * 1.21); }

  @media (height < 740px) {
    .page > header { height: 2.75rem; }
    main { gap: 0.35rem; }
    .map { --rest: 19rem; }
  }
}

/* In a small window that's wide, such as a phone on its side, the buttons are beside the map, and
   only the tip and the key may need scrolling to. The map leaves room for the header and its line. */
@media (640px <= width < 800px) and (orientation: landscape), (width >= 640px) and (height < 600px) {
  .page { --map-width: max(18rem, (100svh - 5.8rem) * 1.21); max-width: calc(var(--map-width) + 24.5rem); }
  .page > header { height: 2.75rem; }
  main {
    grid-template: "stage title" auto "stage tickets" auto "stage buttons" auto "stage tip" auto "stage key" 1fr / minmax(0, var(--map-width)) minmax(19.5rem, 1fr);
    gap: 0.35rem 0.7rem;
  }
  .map { max-width: none; }
  .title, .score { gap: 0.65rem; }
}

/* Neither of those two layouts has room for another line. */
@media (360px <= width < 800px) and (orientation: portrait),
  (640px <= width < 800px) and (orientation: landscape), (width >= 640px) and (height < 600px) {
  .title h2 { white-space: nowrap; }
  /* Rewind stays beside the words when they wrap, and not over them. */
  .commentary { display: flex; align-items: center; justify-content: center; }
  .commentary button { flex: none; }
}

@media (width < 360px) {
  .page > header { gap: 0; }
  .page > header button { padding-inline: 0.5rem; }
  h1 { font-size: 1.05rem; }
}

@media (prefers-reduced-motion: reduce) {
  * { animation-duration: 0s !important; animation-delay: 0s !important; transition: none !important; }
}

/* Stet's look gives the current item a high-contrast theme's text color for selections, and lets it
   keep the backgrounds of this page, on which that can't be read. So it gets an outline instead. */
@media (forced-colors: active) {
  button:is([aria-current="true"], [aria-current="step"]) {
    forced-color-adjust: auto;
    border-color: Highlight;
    color: ButtonText;
  }
  button:is([aria-current="true"], [aria-current="step"]):not(:focus-visible) { outline: 2px solid Highlight; }
}
