@import "stet/look";
@palette { color: #d9b24c; gray: cool }

:root { --radius: 10px; --font-size: 14px; --font-heading: Georgia, "Times New Roman", serif; }
html, body { margin: 0; height: 100%; overflow: hidden; background: #10323c; }
/* A pinch on the map is the map's, so nothing could shrink a page that had been enlarged. */
*, ::backdrop { touch-action: pan-y; }
canvas { position: fixed; inset: 0; width: 100%; height: 100%; touch-action: none; outline-offset: -2px; }

/* ---- How things look ---- */

.panel {
  position: fixed;
  margin: 0;
  padding: 0.55rem 0.8rem;
  border-radius: 14px;
  color: #f4efdf;
  background: rgb(12 32 36 / 0.86);
  box-shadow: 0 2px 12px rgb(0 0 0 / 0.25);
  font-variant-numeric: tabular-nums;
  user-select: none;
}
.panel p { margin: 0; }
.panel button[aria-pressed="true"], .panel button.on { color: #22200f; background: #ecd389; }
.no-gpu { top: 45%; left: 50%; translate: -50%; }

.almanac { width: var(--panel-width); font-size: 0.78rem; pointer-events: none; }
.almanac h1 { margin: 0 0 0.2rem; font-size: 1.05rem; font-weight: 500; }
.almanac .outlook { margin-top: 0.2rem; color: #ecd389; }
.tide { display: flex; gap: 0.5rem; align-items: center; white-space: nowrap; }
.tide svg { flex: none; width: 2.8rem; height: 2rem; overflow: visible; }
.tide path { fill: rgb(110 200 215 / 0.2); stroke: #6ec8d7; stroke-width: 1.5; }
.tide circle { fill: #fff4cf; }

.time-controls, .pilot-controls { display: flex; gap: 2px; padding: 5px; }
.time-controls > button { width: var(--time-button); }
.pilot-controls > button { width: 5.9rem; padding-inline: 0.3rem; }

/* The legend and the card can change places, so they're of one size. */
.chart-key, .house-card { width: var(--panel-width); font-size: 0.72rem; line-height: 1.35; pointer-events: none; }
.chart-key b, .house-card b { color: #ecd389; }

.chart-key h2 { margin: 0; font: inherit; white-space: nowrap; }
.chart-key svg { display: block; width: 100%; height: 0.6rem; margin-top: 0.15rem; shape-rendering: crispEdges; }
.scale { display: grid; grid-template-columns: 1fr auto 1fr; font-size: 0.66rem; }
.scale :last-child { text-align: right; }
.readout { display: grid; grid-template-columns: 8rem auto; margin-top: 0.2rem; padding-top: 0.2rem; border-top: 1px solid rgb(255 255 255 / 0.2); }
.readout :last-child { grid-column: 1 / -1; }

.house-card h2 { margin: 0; font-size: 1rem; font-weight: 500; line-height: 1.25; }
.house-card ul { margin: 0; padding: 0; list-style: none; color: #ffd2bd; }
.house-card li { margin: 0; }
.house-card svg { display: inline; width: 0.7rem; margin-right: 0.3rem; vertical-align: -0.08rem; }

.ledger { display: block; width: 13.5rem; font-size: 0.7rem; pointer-events: none; }
.ledger div { display: flex; justify-content: space-between; }
.ledger div:first-child { border-bottom: 1px solid rgb(255 255 255 / 0.2); }
.ledger dt, .ledger dd { margin: 0; font: inherit; }

.toolbar { padding: 5px; width: min(31.5rem, 100vw - 20px); }
.toolbar [role="group"] { display: flex; gap: 2px; align-items: center; }
.toolbar button { flex: auto; padding-inline: 0.3rem; }
.toolbar .bundles { flex: none; width: 3.1rem; font-size: 0.68rem; line-height: 1.1; text-align: center; }
.bundles b { display: block; font-size: 0.95rem; color: #ecd389; }
.toolbar .hint { padding: 3px 6px 0; font-size: 0.74rem; text-align: center; }

.label {
  position: fixed;
  translate: -50%;
  margin: 0;
  padding: 0 0.45rem;
  border-radius: 1rem;
  font-size: 0.74rem;
  white-space: nowrap;
  color: #f4efdf;
  background: rgb(12 32 36 / 0.72);
  pointer-events: none;
  user-select: none;
}
.label b { color: #ffd966; }
.label small { display: block; margin-top: -0.25rem; font-size: 0.66rem; text-align: center; color: #e6d9b8; }
.label .thriving { color: #a5ee8c; }
.label .exposed, .label .abandoned { color: #ffb199; }

.way-marks { position: fixed; inset: 0; width: 100%; height: 100%; pointer-events: none; }
.ring, .ring-edge, .shallow, .screened { vector-effect: non-scaling-stroke; }
.ring { fill: none; stroke: #fff; stroke-width: 2; }
.ring-edge { fill: none; stroke: #14060f; stroke-width: 4.5; }
.shallow { fill: #ff3b14; stroke: #fff; stroke-width: 1; }
.screened { fill: #000; stroke: #fff; stroke-width: 1; }

.help h2 { outline: none; }
.help p, .help details { margin-block: 0.7rem; }

/* ---- Where things go ----

   The almanac is always at the top left, and the toolbar at the bottom right. The window's width
   chooses one of five layouts for the rest. No two of them overlap, so each has only to say how it
   differs from Wide.

   Layout    Width     Controls              Legend           Card             Ledger        Notices
   Wide      over 760  one row, top right    under almanac    under controls   bottom left   top right
   Medium    601-760   one row, top right    under almanac    under controls   over toolbar  top right
   Slim      568-600   one row, top right    under almanac    under controls   over toolbar  over toolbar
   Stacked   501-567   two rows, top right   under almanac    over toolbar     over toolbar  over toolbar
   Upright   to 500    a row under almanac   under controls   over toolbar     over toolbar  over toolbar

   A window of any layout is Low if its height is 480 or less. Then it has no ledger, title or hint,
   and if it's Slim or wider, the legend goes to the bottom left.

   While there's a card, the notices are over the toolbar, and Slim and narrower have no ledger. A
   card that would cover its house changes places with the legend.

   test/layout.py tries sizes at the edges of these layouts. */

main {
  --panel-width: 15.6rem;

  /* From the top of the window, and then from its bottom. */
  --under-almanac: 7.2rem;
  --under-controls: calc(var(--control-height) + 1.8rem);
  --over-toolbar: 7.4rem;

  /* A touch screen has bigger buttons, so what's near them goes by their size. The five for time are
     narrowed if the rest of their row needs the room. */
  --time-button: clamp(2rem, (100vw - var(--rest-of-row)) / 5, var(--control-height));
  --close-beside-time: calc(5 * var(--time-button) + 2rem);

  /* Wide. A place is an inset: top, right, bottom and left. */
  --rest-of-row: 25.5rem;
  --time-place: 10px 10px auto auto;
  --pilot-place: 10px calc(5 * var(--time-button) + 4.2rem) auto auto;
  --legend-place: var(--under-almanac) auto auto 10px;
  --card-place: var(--under-controls) 10px auto auto;
  --ledger-bottom: 10px;
  --notices-place: 4rem 10px auto auto;
  --notices-over-toolbar: auto 10px var(--over-toolbar) auto;
}

.almanac { top: 10px; left: 10px; }
.toolbar { bottom: 10px; right: 10px; }
.time-controls { inset: var(--time-place); }
.pilot-controls { inset: var(--pilot-place); }
.chart-key, .house-card.aside { inset: var(--legend-place); }
.house-card, main:has(.house-card.aside) .chart-key { inset: var(--card-place); }
.ledger { bottom: var(--ledger-bottom); left: 10px; }
.toasts { --toasts-inset: var(--notices-place); }
main:has(.house-card) .toasts { --toasts-inset: var(--notices-over-toolbar); }

/* Medium */
@media (600px < width <= 760px) {
  main {
    --pilot-place: 10px var(--close-beside-time) auto auto;
    --ledger-bottom: var(--over-toolbar);
  }
}

/* Slim */
@media (567px < width <= 600px) {
  main {
    --pilot-place: 10px var(--close-beside-time) auto auto;
    --ledger-bottom: var(--over-toolbar);
    --notices-place: var(--notices-over-toolbar);
  }
}

/* Stacked */
@media (500px < width <= 567px) {
  main {
    --rest-of-row: 18.5rem;
    --pilot-place: var(--under-controls) 10px auto auto;
    --card-place: auto auto var(--over-toolbar) 10px;
    --ledger-bottom: var(--over-toolbar);
    --notices-place: var(--notices-over-toolbar);
  }
}

/* Upright */
@media (width <= 500px) {
  main {
    --rest-of-row: 9.75rem;
    --time-place: var(--under-almanac) auto auto 10px;
    --pilot-place: var(--under-almanac) 10px auto auto;
    --legend-place: calc(var(--under-almanac) + var(--control-height) + 1.1rem) auto auto 10px;
    --card-place: auto auto var(--over-toolbar) 10px;
    --ledger-bottom: var(--over-toolbar);
    --notices-place: var(--notices-over-toolbar);
  }
  .chart-key, .house-card, .toasts { width: calc(100vw - 20px); }
  .chart-key, .house-card { padding-block: 0.35rem; }
}

/* Slim and narrower */
@media (width <= 600px) {
  main:has(.house-card) .ledger { display: none; }
}

/* Low. It sets no place that a layout above has set. */
@media (height <= 480px) {
  .ledger, .almanac h1, .toolbar .hint { display: none; }
  .toolbar { width: 21.5rem; }
  main { --notices-over-toolbar: auto 10px 4.4rem auto; }
  @media (width >= 568px) {
    main { --legend-place: auto auto 10px 10px; }
  }
}

/* ---- How things shrink to fit. Nothing here gives a panel another place. ---- */

/* Wide, unless it's Low. A toolbar that was any wider would cover the market, so Undo's word goes
   under its icon. */
@media (width >= 761px) and (height >= 481px) {
  .toolbar .undo { flex-direction: column; gap: 0; padding-block: 0; font-size: 0.72rem; line-height: 1.1; }
}

/* All the others are compact. Each button's word goes under its icon, and the labels and notices
   shrink so as not to hide the map. */
@media (width <= 760px), (height <= 480px) {
  .toolbar button, .pilot-controls > button { flex-direction: column; gap: 0; height: auto; padding: 0.25rem; font-size: 0.72rem; }
  .pilot-controls > button { width: 3.1rem; padding: 0.1rem 0; line-height: 1.1; }
  .label { padding: 0 0.25rem; border-radius: 0.4rem; font-size: 0.55rem; text-align: center; }
  .label small { font-size: 0.5rem; }
  .toast { margin-top: 4px; padding-block: 0.3em; font-size: 0.8rem; line-height: 1.25; }
}

/* Slim, and Medium up to 714 if it's Low. The card and the legend are narrower, so that a house fits
   between them. */
@media (568px <= width <= 600px), (568px <= width <= 714px) and (height <= 480px) {
  .almanac { max-width: calc(100vw - 20rem); }
  .chart-key, .house-card { max-width: 35vw; padding: 0.35rem 0.55rem; line-height: 1.25; }
  .house-card :is(p, li), .chart-key h2 { text-wrap: balance; }
}

/* Those, and Upright. The legend isn't its usual width, so the readout flows to fill it. */
@media (568px <= width <= 600px), (568px <= width <= 714px) and (height <= 480px), (width <= 500px) {
  .readout { display: flex; flex-wrap: wrap; column-gap: 0.9rem; }
}
