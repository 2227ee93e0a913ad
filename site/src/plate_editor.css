.plate {
  position: relative;
  display: grid;
  grid-template: repeat(7, 1fr) / repeat(7, 1fr);
  aspect-ratio: 1;
  border-radius: 4px;
  background: linear-gradient(145deg, #2b3a56, #162036 60%, #1d2a45);
  box-shadow: 0 0 0 3px #0a1122, 0 0 0 4px #4a618a, 0 14px 30px #0008;
  touch-action: none;
  user-select: none;
}

.cell {
  position: relative;
  min-width: 0;
  min-height: 0;
  padding: 0;
  border-radius: 0;
  background: none;
  box-shadow: inset 0 0 0 0.5px #9fc4ff26;
  cursor: pointer;
}

.cell::after {
  content: "";
  position: absolute;
  inset: 19%;
  border-radius: 50%;
  background: #9fc4ff38;
  scale: 0.16;
  transition: scale 120ms;
}

@media (hover: hover) {
  .cell:enabled:hover::after { scale: 1; }
}

.cell[aria-pressed="true"] { cursor: grab; }

.cell[aria-pressed="true"]::after {
  background: radial-gradient(circle, #fff 25%, var(--beam) 75%);
  box-shadow: 0 0 12px 1px var(--beam);
  scale: 1;
}

.cell:disabled { opacity: 1; cursor: default; }
.cell.held::after { scale: 1.25; }
.cell:focus-visible { z-index: 1; outline: 2px solid var(--ice); outline-offset: -1px; }

@media (forced-colors: active) {
  .plate .cell[aria-pressed] { border: 1px solid CanvasText; }
  .cell[aria-pressed="true"]::after { background: CanvasText; }
}
