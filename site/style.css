@import "stet/look";

@palette { color: #ff4f9a; gray: cool }

/* It's always night in this city. */
:root {
  color-scheme: dark;
  --asphalt: #191a2c;
  --taxi: #ffc629;
  --paint: var(--taxi);
  --rider: #ff4f9a;
  --gap-ring: #5fdcff;
  --priority: #3ddc8c;
  --panel: #22244a;
  --panel-lit: #30336a;
  --quiet: #b1b5da;
  --turn-time: 220ms;
}

/* These are shared by the map and its legend. */
.rolling { --beam: 1; }
.held { --paint: #ff9838; }

.noodles { --dish: #bb9bff; }
.pizza { --dish: #ff8f5e; }
.dumplings { --dish: #b9ec6b; }

html { background: radial-gradient(120% 90% at 30% 0%, #1d1c42, #0f1024) fixed #0f1024; }
body { background: none; }

.page { margin: 0 auto; background: none; outline: none; }
.page > header { display: flex; gap: 0.3rem; align-items: center; height: var(--header-height); }
h1 { margin: 0 auto 0 0; font-size: 1.7rem; font-weight: 900; font-style: italic; color: var(--taxi); white-space: nowrap; }
h1 em { margin-left: 0.1em; padding: 0.05em 0.45em 0.1em 0.35em; border: 2px dashed; border-radius: 1em; color: var(--gap-ring); }

main { display: grid; align-items: start; }
main.planning > :not(.stage), main.planning .commentary { visibility: hidden; }
.stage { grid-area: stage; }
.tickets { grid-area: tickets; container-type: inline-size; }
.buttons { grid-area: buttons; }
.key { grid-area: key; }
.map { position: relative; }
.reviewed .target { pointer-events: none; }
.commentary { min-height: var(--commentary-height); margin: var(--commentary-margin) 0 0; font-size: 1.1rem; text-align: center; }
.commentary button { margin: -0.4rem 0 -0.4rem 0.6rem; }
.tip { grid-area: tip; margin: 0; color: var(--quiet); }

.title { grid-area: title; display: flex; gap: 1rem; justify-content: space-between; align-items: end; }
.title hgroup { display: block; }
.title h2 { margin: 0; overflow: hidden; font-size: 1.45rem; line-height: 1.2; text-overflow: ellipsis; }
.title p, .score dt { margin: 0; color: var(--quiet); font-size: 0.72rem; letter-spacing: 0.08em; text-transform: uppercase; }
/* In capitals, this longer caption would wrap and push the buttons down. */
.title .tighter { color: var(--taxi); letter-spacing: 0; text-transform: none; white-space: nowrap; }
.score { display: flex; gap: 0.9rem; margin: 0; text-align: right; }
.score div { display: block; }
.score dd { margin: 0; font-size: 1.45rem; font-weight: 700; line-height: 1.2; font-variant-numeric: tabular-nums; }

.veil button:not(.primary), .commentary button { border: 0; background: var(--panel-lit); }
dialog { width: 44rem; border: 0; border-radius: 18px; background: var(--panel); }
dialog > header { display: flex; align-items: center; justify-content: space-between; }
dialog > header h2 { margin: 0; }

/* A toast fits in the header, so that it covers nothing of a review. */
.toasts { --toasts-inset: 0 auto auto 0.6rem; width: 10rem; margin: 0; padding: 0.3rem 0; }
.toast { margin: 0; padding-block: 0.2rem; background: var(--panel-lit); }

/* THE LAYOUTS

   Layout         Window, in pixels                          The buttons are
   Full           at least 800 wide and 600 high             beside the map
   Sideways       smaller, landscape, and at least 640 wide  beside the map
   Upright        portrait, and 360 to 799 wide              under the map
   Short upright  the same, but under 740 high               under the map, in two rows
   Scrolling      any other                                  under the map, perhaps out of sight

   Each is asked for just once, so what it changes in a panel is here too. Those rules start with
   `.page`, to outrank the panel's own sheet. Only the dialog of rounds sizes itself.

   In each, the map takes the window's height, less `--rest`. That's the sum of the rows that have to
   be in sight above and below it, and `--spare`. If a row grows, change its variable. The title and
   the orders are as high as their words make them, so their variables have to be measured again. */

/* Full. The other layouts start from this one. */
.page {
  --header-height: 4.2rem;
  --commentary-margin: 0.7rem;
  --commentary-height: 1.65rem; /* This is one line. */
  --commentary-row: calc(var(--commentary-margin) + var(--commentary-height));
  --spare: 1.65rem;
  --rest: calc(var(--header-height) + var(--commentary-row) + var(--spare));

  /* The tallest maps are 11 squares by 9, which is 1152 by 952 with their margins. */
  --map-ratio: 1.21;
  --window-height: 100dvh;
  --least-map-width: 24rem;
  --map-width: max(var(--least-map-width), (var(--window-height) - var(--rest)) * var(--map-ratio));

  /* The page is wider than the map by the side column, the gap before it and its own padding. */
  --side-width: 21rem;
  --page-width: calc(var(--map-width) + var(--side-width) + 1.5rem + 2 * 1rem);
  max-width: var(--page-width);
  padding: 0 1rem;

  --key: 3.3rem;
}
main {
  grid-template: "stage title" auto "stage tip" auto "stage tickets" auto "stage buttons" auto "stage key" 1fr / minmax(0, 1fr) var(--side-width);
  gap: 0.9rem 1.5rem;
}

/* These two cut across the layouts. Five tools of a touch screen's usual height would push the pad
   out of a small window, and a review's four rows of marks wouldn't fit a short one. */
@media (width < 800px), (height < 700px) {
  .page { --tool-height: 2.2rem; --tool-gap: 0.25rem; }
  .page .tools { gap: var(--tool-gap); }
  .page .tools button { min-height: var(--tool-height); padding-block: 0; }
}
@media (height < 700px) {
  .page .mark { height: 1.7rem; }
}

/* Scrolling, which can at least be scrolled to show the whole map and the line under it. The other
   small layouts start from this one. */
@media (width < 800px), (height < 600px) {
  .page {
    --header-height: 3.3rem;
    --row-gap: 0.55rem;
    --commentary-margin: 0.45rem;
    --commentary-height: 2.52rem; /* This is two lines, so that no button moves under a finger. */
    --spare: 0.53rem;
    --rest: calc(var(--commentary-row) + var(--spare));
    --window-height: 100svh;
    --least-map-width: 0px;
    max-width: 36rem;
    padding: 0 0.6rem 1rem;
  }
  h1 { font-size: 1.25rem; }
  main { grid-template: "title" "tickets" "stage" "buttons" "tip" "key" / minmax(0, 1fr); gap: var(--row-gap); }
  .title h2, .score dd { font-size: 1.15rem; }
  .map { max-width: var(--map-width); margin-inline: auto; }
  .commentary { font-size: 0.9rem; line-height: 1.4; }

  /* The orders are in a row. */
  .page .orders { grid-template-columns: repeat(3, minmax(0, 1fr)); gap: 0.35rem; }
  .page .ticket { grid-template-columns: 1.5rem 1fr; gap: 0 0.3rem; padding: 0.35rem 0.45rem 0.45rem; font-size: 0.78rem; }
  .page .ticket svg { grid-row: auto; }
  .page .due, .page .heat { grid-column: 1 / -1; }
  .page .heat { height: 4px; margin-top: 0.15rem; }
  @container (width < 340px) {
    .page .ticket { grid-template-columns: 1.2rem 1fr; padding-inline: 0.3rem; font-size: 0.7rem; }
  }

  /* A small map's card has room for three buttons in a row, and for a fourth under them. */
  .page .outcome { gap: 0.35rem; max-width: min(96%, 27rem); padding: 0.7rem; }
  .page .outcome .row { gap: 0.4rem; }
  .page .outcome button { padding-inline: 0.55rem; font-size: 0.85rem; }

  /* The narrowest windows need a narrower header too. */
  @media (width < 360px) {
    .page > header { gap: 0; }
    .page > header button { padding-inline: 0.5rem; }
    h1 { font-size: 1.05rem; }
  }

  /* Sideways, as on a phone on its side. Only the tip and the key may need scrolling to. */
  @media (width >= 640px) and (orientation: landscape) {
    .page {
      --header-height: 2.75rem;
      --spare: 0.08rem;
      --rest: calc(var(--header-height) + var(--commentary-row) + var(--spare));
      --least-map-width: 18rem;
      max-width: var(--page-width);
    }
    main {
      grid-template: "stage title" auto "stage tickets" auto "stage buttons" auto "stage tip" auto "stage key" 1fr / minmax(0, var(--map-width)) minmax(19.5rem, 1fr);
      gap: 0.35rem 0.7rem;
    }
    .map { max-width: none; }
    .title, .score { gap: 0.65rem; }

    /* There's no room for another line, so a long name is cut and Rewind stays beside the words. */
    .title h2 { white-space: nowrap; }
    .commentary { display: flex; align-items: center; justify-content: center; }
  }

  /* Upright. The map gives way, so that the riding buttons under it are in sight. */
  @media (width >= 360px) and (orientation: portrait) {
    .page {
      --title-height: 2.4rem;
      --orders-height: 3.8rem;
      --buttons-height: calc(5 * var(--tool-height) + 4 * var(--tool-gap));
      --spare: 0.38rem;
      --rest: calc(
        var(--header-height) + var(--title-height) + var(--orders-height) + var(--commentary-row) +
        var(--buttons-height) + 3 * var(--row-gap) + var(--spare)
      );

      /* README.md promises 300 pixels. At 360x550, keeping just over that uses up some of `--spare`. */
      --least-map-width: 302px;
    }

    /* There's no room for another line here either. */
    .title h2 { white-space: nowrap; }
    .commentary { display: flex; align-items: center; justify-content: center; }

    /* Short upright. The arrows are laid out as on a keyboard, with Undo and Restart beside them.
       The other tools make a third row, which may be out of sight. */
    @media (height < 740px) {
      .page {
        --header-height: 2.75rem;
        --row-gap: 0.35rem;
        --orders-height: 3.4rem;
        --key: 2.8rem;
        --buttons-height: calc(2 * var(--key));
        --spare: 0.83rem; /* The gap between the two rows comes out of this. */
      }
      .page .ticket { padding-block: 0.2rem 0.3rem; line-height: 1.25; }
      .page .controls { grid-template-columns: repeat(3, minmax(0, 1fr)); gap: 4px; align-items: stretch; }
      .page .pad {
        grid-area: span 2 / span 2;
        grid-template: ". north . wait" var(--key) "west south east wait" var(--key) / 1fr 1fr 1fr 1fr;
        margin-inline-end: 0.4rem;
      }
      .page .tools { display: contents; }
      .page .tools button { gap: 0.3rem; padding-inline: 0.45rem; font-size: 0.82rem; white-space: nowrap; }
    }
  }
}

/* THE PLAYER'S SETTINGS */

@media (prefers-reduced-motion: reduce) {
  * { animation-duration: 0s !important; animation-delay: 0s !important; transition: none !important; }
}

/* Stet's look gives the current item a high-contrast theme's text color for selections, and lets it
   keep the backgrounds of this page, on which that can't be read. So it gets an outline instead. */
@media (forced-colors: active) {
  button:is([aria-current="true"], [aria-current="step"]) {
    forced-color-adjust: auto;
    border-color: Highlight;
    color: ButtonText;
  }
  button:is([aria-current="true"], [aria-current="step"]):not(:focus-visible) { outline: 2px solid Highlight; }
}
