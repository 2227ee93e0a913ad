.screen { position: relative; aspect-ratio: 1; border-radius: 6px; background: #000; box-shadow: 0 0 0 1px #2a3b5e; container-type: inline-size; }
.screen :global(.picture) { position: relative; border-radius: 6px; }
.emblem-wall :global(.picture) { animation: develop 600ms ease-out; }

@keyframes develop {
  from { opacity: 0; filter: blur(10px) brightness(3); }
  35% { opacity: 1; }
}

/* These words grow with the text size only as far as the wall has room for them. */
.unlit {
  position: absolute;
  inset: 0;
  display: grid;
  place-content: center;
  gap: 0.4rem;
  padding: 12%;
  color: var(--ice);
  font: italic min(1.2rem, 12cqw) var(--font-heading);
  text-align: center;
}

.unlit small { color: var(--frost); font: min(0.82rem, 9cqw)/1.4 var(--font-sans); }

.comparison { display: grid; grid-template-columns: 1fr auto; align-content: start; align-items: start; gap: 8px 16px; font-size: 0.86rem; }
.comparison :global(p) { color: var(--frost); }
.comparison :global(strong) { color: #fff; }
.comparison label { font-size: inherit; }
.gauge { grid-column: 1 / -1; height: 6px; border-radius: 3px; background: #16223d; }
.gauge div { height: 100%; border-radius: inherit; background: var(--beam); box-shadow: 0 0 10px var(--beam); transition: width 200ms; }
.exact { --beam: var(--brass); }
.exact :global(strong) { color: var(--brass); }

/* The light fans out from each plate to its wall, across the gap between them. */
@media (width > 1000px) {
  .screen::before {
    content: "";
    position: absolute;
    top: 0;
    bottom: 0;
    width: var(--throw);
    opacity: 0;
    transition: opacity 400ms;
    background: linear-gradient(to right, var(--beam), transparent 130%);
    clip-path: polygon(0 42%, 100% 0, 100% 100%, 0 58%);
  }

  .screen.lit::before { opacity: 0.45; }
  .emblem-wall .screen::before { right: 100%; }
  .trial-wall .screen::before { left: 100%; scale: -1 1; }
}

/* Here the chart stands between the plate and its wall, and the gauge is under the gate. */
@media (width > 1260px) {
  .comparison { gap: 6px 10px; margin: 6px 12px 0 24px; font-size: 0.78rem; line-height: 1.35; }
  .trial-wall .screen::before { display: none; }
}

@media (width <= 560px) {
  .unlit { padding: 8%; font-size: min(1rem, 12cqw); }
  .unlit small { font-size: min(0.74rem, 9cqw); }
  .comparison :global(.likeness) { font-size: 0.8rem; }
}

@media (forced-colors: active) {
  .gauge { outline: 1px solid; }
  .gauge div { background: CanvasText; }
}
