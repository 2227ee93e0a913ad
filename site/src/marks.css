.marks {
  position: absolute;
  inset: 0;
  width: 100%;
  height: 100%;
  fill: none;
  stroke: #fff;
  filter: drop-shadow(0 0 1px #000);
  pointer-events: none;
}

line, path { vector-effect: non-scaling-stroke; }
.stripes { stroke-width: 1; stroke-opacity: 0.7; }
.joins { overflow: visible; stroke-width: 2.5; stroke-linecap: round; }

@media (forced-colors: active) {
  .joins { stroke: CanvasText; }
}
