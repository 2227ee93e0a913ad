.chart-panel { gap: 4px; }

/* The chart keeps its size whatever the shutter leaves out, so that nothing jumps during a drag. */
.board { display: grid; grid-template: ". across" 14px "down cells" auto / 12px minmax(0, 1fr); }
.axis { display: grid; grid-area: down; place-items: center start; color: var(--frost); font-size: 0.66rem; line-height: 1; }
.axis.across { grid-area: across; grid-auto-flow: column; grid-auto-columns: 1fr; place-items: start center; }

.cells {
  grid-area: cells;
  display: grid;
  grid-template: repeat(13, minmax(0, 1fr)) / repeat(13, minmax(0, 1fr));
  aspect-ratio: 1;
  border-radius: 4px;
  background: #02040b;
  container-type: inline-size;
  user-select: none;
}

.center { grid-area: 7 / 7; margin: 32%; border-radius: 50%; background: #fff; box-shadow: 0 0 10px 1px var(--beam); }

.spacing {
  position: relative;
  min-width: 0;
  min-height: 0;
  padding: 0;
  border: 1px solid #02040b;
  border-radius: 4px;
  font-size: 3.6cqw;
  line-height: 1;
  cursor: pointer;
  touch-action: manipulation;
}

.spacing b { position: absolute; top: 7%; left: 11%; color: #fff; font-weight: 700; }
.spacing small { position: absolute; right: 8%; bottom: 5%; color: #fff; font-size: 0.8em; font-weight: 600; }
.spacing .faint { color: #8fa4c6; font-weight: 400; }
.spacing::after { position: absolute; bottom: 3%; left: 9%; font-size: 0.75em; }

/* Each standing has a mark as well as a color, and only an unread cell is hatched. */
.unread { background: repeating-linear-gradient(135deg, #0a1120 0 3px, #1a253d 3px 4px); box-shadow: inset 0 0 0 1px #1c2843; }
.matched { background: #1d2f52; color: #6f86b1; }
.matched:has(b:not(.faint)), i.matched { background: #5d4d20; color: #ffe6a8; }
.missing { background: #1560b8; color: #fff; }
.stray { background: #a5362a; color: #fff; }
.missing .faint, .stray .faint { color: #fffd; }
.matched::after { content: "✓"; }
.missing::after { content: "▼"; }
.stray::after { content: "▲"; }
.hinted b, i.hinted { color: var(--brass); }
.in-reach { box-shadow: inset 0 0 0 1px color-mix(in srgb, var(--beam) 70%, transparent); }
.spacing[aria-pressed="true"] { z-index: 1; box-shadow: 0 0 0 2px #fff, 0 0 10px 2px #fff8; }
.spacing:focus-visible { z-index: 2; outline: 2px dashed var(--ice); outline-offset: 2px; }

@media (hover: hover) {
  .spacing:hover { filter: brightness(1.35); }
}

.notes { min-height: 2lh; color: var(--frost); font-size: 0.8rem; line-height: 1.4; }
.readout strong { color: #fff; font-weight: 400; }
.crowded { color: #ffb9a8; font-weight: 600; }

.legend { display: flex; flex-wrap: wrap; justify-content: space-between; gap: 2px 8px; margin: 0; padding: 0; color: var(--frost); font-size: 0.72rem; list-style: none; }
.legend li { display: flex; align-items: center; gap: 3px; margin: 0; }
.legend i { min-width: 15px; border-radius: 3px; font-size: 0.6rem; font-style: normal; line-height: 15px; text-align: center; }

@media (forced-colors: active) {
  .center { background: CanvasText; }

  /* A thicker border would crowd the counts. */
  .cells .spacing[aria-pressed="true"] { border-width: 1px; }
  .in-reach:not(:focus-visible) { outline: 2px solid CanvasText; outline-offset: -2px; }
  .spacing[aria-pressed="true"]:not(:focus-visible) { outline: 4px solid Highlight; outline-offset: -2px; }
}
