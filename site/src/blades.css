/* A thumb is half a cell wide, which lines its outer side up with the edge of its blade. */
.blade-slider {
  --thumb-width: calc(100cqw / 14);
  --thumb-color: var(--brass);
  --track-color: #2b3a56;
  position: absolute;
  inline-size: 100cqw;
  block-size: 22px;
}

.blade-slider.across { top: calc(100% + 22px); left: 0; }

/* The browser has to know that this one is upright, or its up and down keys would be swapped. */
.blade-slider.down { top: 0; right: calc(100% + 6px); writing-mode: vertical-lr; }

/* The widget shares out its length by giving each input a width of 0, which here is the height. */
.blade-slider.down :global(input) { width: 24px !important; height: 0; min-height: 0; writing-mode: inherit; }

.blade-slider :global(input) { appearance: none; block-size: 22px; background: none; cursor: grab; }
.blade-slider :global(input)::-webkit-slider-runnable-track { block-size: 4px; border-radius: 0; background: var(--track-color); }
.blade-slider :global(input)::-moz-range-track { block-size: 4px; border-radius: 0; background: var(--track-color); }

.blade-slider :global(input)::-webkit-slider-thumb {
  appearance: none;
  inline-size: var(--thumb-width);
  block-size: 18px;
  margin-block-start: -7px;
  border: 0;
  border-radius: 3px;
  box-shadow: none;
  background: var(--thumb-color);
}

.blade-slider :global(input)::-moz-range-thumb {
  inline-size: var(--thumb-width);
  block-size: 18px;
  border: 0;
  border-radius: 3px;
  box-shadow: none;
  background: var(--thumb-color);
}

.blades { position: absolute; inset: 0; overflow: hidden; border-radius: 4px; pointer-events: none; opacity: var(--blade-opacity, 1); }

.blade {
  position: absolute;
  background: repeating-linear-gradient(45deg, #0b101c 0 7px, #111827 7px 14px);
  box-shadow: 0 0 0 2px #c9a55c, 0 0 12px 2px #000a;
  transition: width 160ms, height 160ms;
}

.blade.left, .blade.right { top: 0; bottom: 0; }
.blade.top, .blade.bottom { left: 0; right: 0; }
.blade.left { left: -2px; }
.blade.right { right: -2px; }
.blade.top { top: -2px; }
.blade.bottom { bottom: -2px; }

@media (forced-colors: active) {
  .blade-slider, .blades { forced-color-adjust: none; }
  .blade-slider { --thumb-color: CanvasText; --track-color: CanvasText; }
  .blade { background: repeating-linear-gradient(45deg, CanvasText 0 2px, Canvas 2px 8px); box-shadow: 0 0 0 2px CanvasText; }
}
