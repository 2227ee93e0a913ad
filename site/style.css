@import "stet/look";

@palette { color: #8fd3ff }

:root {
  --night: #050914;
  --ice: #cfeaff;
  --frost: #93a9c9;
  --brass: #e3c583;
  --font-heading: "Iowan Old Style", "Palatino Linotype", Palatino, Georgia, serif;
}

body { background: var(--night); }

.page {
  --background: var(--night);
  --card: #0c1528;
  --popover: #0c1528;
  --muted-foreground: var(--frost);
  --border: #24345a;
}

h1, h2, h3, p { margin: 0; }
h2, h3 { font-family: var(--font-heading); font-weight: 400; }

main { max-width: 1480px; margin: 0 auto; padding: 0 24px 32px; }

.picture { display: block; width: 100%; height: auto; }

.ruler { position: absolute; inset: 0; width: 100%; height: 100%; fill: none; }
.ruler path { vector-effect: non-scaling-stroke; }
.figure circle { filter: drop-shadow(0 0 0.2px #9fdcff); }

dialog { text-align: start; }
dialog h2 { margin-bottom: 6px; font-size: 1.6rem; }
dialog::backdrop { background: #02040bcc; backdrop-filter: blur(3px); }

/* The bench reads like the light's own path, from each plate in to the wall in the middle. */
.bench {
  --throw: 32px;
  display: grid;
  grid-template:
    "gate emblem trial plate" auto
    "gate compare compare plate" auto
    "gate chart chart plate" 1fr
    / minmax(256px, 1.1fr) 1.5fr 1.5fr minmax(256px, 1.1fr);
  gap: 12px;
}

.panel { display: flex; flex-direction: column; gap: 10px; min-width: 0; }

.panel h3 {
  display: flex;
  justify-content: space-between;
  align-items: baseline;
  color: var(--ice);
  font-size: 1.15rem;
}

.panel h3 small { color: var(--frost); font: 0.78rem var(--font-sans); }
.panel h3 .hole-count { justify-items: end; }
.panel > button { min-height: 42px; font-weight: 600; }

.gate-panel { grid-area: gate; margin: 0 20px 0 24px; }
.emblem-wall { grid-area: emblem; }
.trial-wall { grid-area: trial; }
.plate-panel { --blade-opacity: 0.6; grid-area: plate; margin: 0 24px 0 20px; }
.comparison { grid-area: compare; }
.chart-panel { grid-area: chart; justify-self: center; width: min(100%, 460px); }

/* Holds a plate, with the shutter and anything else that lies over it. */
.mount { position: relative; container-type: inline-size; }

.notebook { display: grid; grid-template-columns: 1fr minmax(0, 420px); gap: 20px 32px; margin: 16px 24px 0; }
.placeholder { color: var(--frost); font-size: 0.84rem; }

/* With room for it, the walls stand one above the other, and the chart goes beside the plate. */
@media (width > 1260px) {
  .bench {
    grid-template:
      "gate emblem chart plate" auto
      "gate trial chart plate" auto
      "compare trial chart plate" 1fr
      / minmax(256px, 1.2fr) 1fr 1.88fr minmax(256px, 1.2fr);
    gap: 8px 36px;
    --throw: 48px;
  }

  .wall { gap: 4px; }
  .gate-panel { margin-right: 12px; }
  .plate-panel { margin-left: 12px; }
}

@media (width <= 1000px) {
  main { max-width: 760px; padding: 0 12px 32px; }
  .bench { grid-template: "emblem trial" "compare compare" "gate plate" "chart chart" / 1fr 1fr; }
  .gate-panel, .plate-panel { justify-self: center; width: min(100% - 52px, 290px); margin: 0; }
  .notebook { grid-template-columns: 1fr; margin: 20px 0 0; }
}

/* On a phone the walls go between the plates, so that either can be worked while they're in view. */
@media (width <= 560px) {
  .bench { grid-template: "gate gate" "emblem trial" "compare compare" "plate plate" "chart chart" / 1fr 1fr; gap: 12px 8px; }
  .gate-panel { width: 232px; margin-bottom: 6px; }
  .wall h3 { flex-direction: column; font-size: 1rem; }
  .wall h3 .hole-count { justify-items: start; }
  .wall { justify-content: space-between; }
}

@media (prefers-reduced-motion: reduce) {
  *, ::before, ::after { animation-duration: 0s !important; animation-delay: 0s !important; transition: none !important; }
}

/* High contrast takes away backgrounds and shadows, and gives all text one color. So a mark that's
   made of those is redrawn in the theme's colors, here and at the end of its own sheet. */
@media (forced-colors: active) {
  .page button[aria-pressed="true"] { forced-color-adjust: auto; border: 3px solid Highlight; }
  .plate-panel { --blade-opacity: 0.5; }
}
