@import "stet/look";
@palette { color: #d9b24c; gray: cool }

:root { --radius: 10px; --font-size: 14px; --font-heading: Georgia, "Times New Roman", serif; }
html, body { margin: 0; height: 100%; overflow: hidden; background: #10323c; }
/* A pinch on the map is the map's, so nothing could shrink a page that had been enlarged. */
*, ::backdrop { touch-action: pan-y; }
canvas { position: fixed; inset: 0; width: 100%; height: 100%; touch-action: none; outline-offset: -2px; }

.panel {
  position: fixed;
  margin: 0;
  padding: 0.55rem 0.8rem;
  border-radius: 14px;
  color: #f4efdf;
  background: rgb(12 32 36 / 0.86);
  box-shadow: 0 2px 12px rgb(0 0 0 / 0.25);
  font-variant-numeric: tabular-nums;
  user-select: none;
}
.panel p { margin: 0; }
.panel button[aria-pressed="true"], .panel button.on { color: #22200f; background: #ecd389; }
.no-gpu { top: 45%; left: 50%; translate: -50%; }

.almanac { top: 10px; left: 10px; width: 15.6rem; font-size: 0.78rem; pointer-events: none; }
.almanac h1 { margin: 0 0 0.2rem; font-size: 1.05rem; font-weight: 500; }
.tide { display: flex; gap: 0.5rem; align-items: center; white-space: nowrap; }
.tide svg { flex: none; width: 2.8rem; height: 2rem; overflow: visible; }
.tide path { fill: rgb(110 200 215 / 0.2); stroke: #6ec8d7; stroke-width: 1.5; }
.tide circle { fill: #fff4cf; }

/* A touch screen has bigger buttons, so what's near them goes by their size. These are narrowed if the rest of their row needs the room. */
main { --rest-of-row: 25.5rem; --time-button: clamp(2rem, (100vw - var(--rest-of-row)) / 5, var(--control-height)); }
.time-controls { top: 10px; right: 10px; display: flex; gap: 2px; padding: 5px; }
.time-controls > button { width: var(--time-button); }

.pilot-controls { top: 10px; right: calc(5 * var(--time-button) + 4.2rem); display: flex; gap: 2px; padding: 5px; }
.pilot-controls > button { width: 5.9rem; padding-inline: 0.3rem; }

.chart-key { width: 15.6rem; font-size: 0.72rem; line-height: 1.35; pointer-events: none; }
.chart-key h2 { margin: 0; font: inherit; white-space: nowrap; }
.chart-key b { color: #ecd389; }
.chart-key svg { display: block; width: 100%; height: 0.6rem; margin-top: 0.15rem; shape-rendering: crispEdges; }
.scale { display: grid; grid-template-columns: 1fr auto 1fr; font-size: 0.66rem; }
.scale :last-child { text-align: right; }
.readout { display: grid; grid-template-columns: 8rem auto; margin-top: 0.2rem; padding-top: 0.2rem; border-top: 1px solid rgb(255 255 255 / 0.2); }
.readout :last-child { grid-column: 1 / -1; }

/* A card that has moved aside from its house changes places with the chart's legend. */
.house-card { width: 15.6rem; font-size: 0.72rem; line-height: 1.35; pointer-events: none; }
.house-card h2 { margin: 0; font-size: 1rem; font-weight: 500; line-height: 1.25; }
.house-card b { color: #ecd389; }
.house-card ul { margin: 0; padding: 0; list-style: none; color: #ffd2bd; }
.house-card li { margin: 0; }
.house-card svg { display: inline; width: 0.7rem; margin-right: 0.3rem; vertical-align: -0.08rem; }
.chart-key, .house-card.aside { inset: var(--first-place); }
.house-card, main:has(.house-card.aside) .chart-key { inset: var(--second-place); }
main { --first-place: 7.2rem auto auto 10px; --second-place: calc(var(--control-height) + 1.8rem) 10px auto auto; }

.ledger { bottom: 10px; left: 10px; display: block; width: 13.5rem; font-size: 0.7rem; pointer-events: none; }
.ledger div { display: flex; justify-content: space-between; }
.ledger div:first-child { border-bottom: 1px solid rgb(255 255 255 / 0.2); }
.ledger dt, .ledger dd { margin: 0; font: inherit; }

.toolbar { bottom: 10px; right: 10px; padding: 5px; width: min(31.5rem, 100vw - 20px); }
.toolbar [role="group"] { display: flex; gap: 2px; align-items: center; }
.toolbar button { flex: auto; padding-inline: 0.3rem; }
/* A toolbar that was any wider would cover the market, so Undo's word goes under its icon. */
@media (min-width: 761px) and (min-height: 481px) {
  .toolbar .undo { flex-direction: column; gap: 0; padding-block: 0; font-size: 0.72rem; line-height: 1.1; }
}
.toolbar .bundles { flex: none; width: 3.1rem; font-size: 0.68rem; line-height: 1.1; text-align: center; }
.bundles b { display: block; font-size: 0.95rem; color: #ecd389; }
.toolbar .hint { padding: 3px 6px 0; font-size: 0.74rem; text-align: center; }

.label {
  position: fixed;
  translate: -50%;
  margin: 0;
  padding: 0 0.45rem;
  border-radius: 1rem;
  font-size: 0.74rem;
  white-space: nowrap;
  color: #f4efdf;
  background: rgb(12 32 36 / 0.72);
  pointer-events: none;
  user-select: none;
}
.label b { color: #ffd966; }
.label small { display: block; margin-top: -0.25rem; font-size: 0.66rem; text-align: center; color: #e6d9b8; }
.label .thriving { color: #a5ee8c; }
.label .exposed, .label .abandoned { color: #ffb199; }

.way-marks { position: fixed; inset: 0; width: 100%; height: 100%; pointer-events: none; }
.ring, .ring-edge, .shallow, .screened { vector-effect: non-scaling-stroke; }
.ring { fill: none; stroke: #fff; stroke-width: 2; }
.ring-edge { fill: none; stroke: #14060f; stroke-width: 4.5; }
.shallow { fill: #ff3b14; stroke: #fff; stroke-width: 1; }
.screened { fill: #000; stroke: #fff; stroke-width: 1; }

.almanac .outlook { margin-top: 0.2rem; color: #ecd389; }
.toasts { --toasts-inset: 4rem 10px auto auto; --over-toolbar: auto 10px 7.4rem auto; }
main:has(.house-card) .toasts { --toasts-inset: var(--over-toolbar); }

.help h2 { outline: none; }
.help p, .help details { margin-block: 0.7rem; }

/* On a phone the panels stack, and the labels shrink so as not to hide the map. */
@media (max-width: 760px), (max-height: 480px) {
  .toolbar button, .pilot-controls > button { flex-direction: column; gap: 0; height: auto; padding: 0.25rem; font-size: 0.72rem; }
  .pilot-controls > button { width: 3.1rem; padding: 0.1rem 0; line-height: 1.1; }
  .label { padding: 0 0.25rem; border-radius: 0.4rem; font-size: 0.55rem; text-align: center; }
  .label small { font-size: 0.5rem; }
  .toast { margin-top: 4px; padding-block: 0.3em; font-size: 0.8rem; line-height: 1.25; }
}
@media (max-width: 760px) {
  .pilot-controls { right: calc(5 * var(--time-button) + 2rem); }
  .ledger { bottom: 7.4rem; }
}
@media (max-width: 600px) {
  .toasts { --toasts-inset: var(--over-toolbar); }
  main:has(.house-card) .ledger { display: none; }
}
@media (max-width: 567px) {
  main { --rest-of-row: 18.5rem; --second-place: auto auto 7.4rem 10px; }
  .pilot-controls { top: calc(var(--control-height) + 1.8rem); right: 10px; }
}
@media (max-width: 500px) {
  .time-controls { top: 7.2rem; right: auto; left: 10px; }
  .pilot-controls { top: 7.2rem; }
  main { --rest-of-row: 9.75rem; --first-place: calc(var(--control-height) + 8.3rem) auto auto 10px; }
  .house-card, .chart-key { width: calc(100vw - 20px); padding-block: 0.35rem; }
  .toasts { width: calc(100vw - 20px); }
  .readout { display: flex; flex-wrap: wrap; column-gap: 0.9rem; }
}
/* On a small phone held sideways the card is narrower, so that a house fits between its two places. */
@media (min-width: 568px) and (max-width: 600px), (min-width: 568px) and (max-width: 714px) and (max-height: 480px) {
  .almanac { max-width: calc(100vw - 20rem); }
  .house-card, .chart-key { max-width: 35vw; padding: 0.35rem 0.55rem; line-height: 1.25; }
  .house-card :is(p, li), .chart-key h2 { text-wrap: balance; }
  .readout { display: flex; flex-wrap: wrap; column-gap: 0.9rem; }
}
@media (max-height: 480px) and (min-width: 568px) { main { --first-place: auto auto 10px 10px; } }
@media (max-height: 480px) {
  .ledger, .almanac h1, .toolbar .hint { display: none; }
  .toolbar { width: 21.5rem; }
  .toasts { --over-toolbar: auto 10px 4.4rem auto; }
}
