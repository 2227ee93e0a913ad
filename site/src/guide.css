.guide { width: min(920px, 94vw); max-width: none; }
h2 { outline: none; }

.specimens { display: grid; grid-template-columns: repeat(4, 1fr); gap: 14px; margin: 14px 0 18px; }
figure { margin: 0; }
figcaption { margin-top: 8px; color: #b9cbe6; font-size: 0.8rem; line-height: 1.4; }

.specimen { position: relative; overflow: hidden; border-radius: 6px; }

.specimen :global(.figure) {
  position: absolute;
  bottom: 0;
  left: 0;
  width: 36%;
  height: 36%;
  border: solid #4a618a;
  border-width: 1px 1px 0 0;
  background: conic-gradient(at 1px calc(100% - 1px), #1b2743 25%, #33456b 0) 0 0 / calc(100% / 7) calc(100% / 7);
}

.chart-guide { margin: 16px 0 0; padding-top: 12px; border-top: 1px solid var(--border); font-size: 0.88rem; }
h3 { margin-bottom: 8px; font-size: 1.2rem; }

.small-print { display: grid; grid-template-columns: 1fr 240px; gap: 32px; padding-top: 16px; border-top: 1px solid var(--border); font-size: 0.88rem; }
.small-print :global(dl) { gap: 2px 12px; margin: 0; font-size: 0.8rem; }
ol, ul { display: grid; align-content: start; gap: 8px; margin: 0; padding-left: 1.2rem; }
li { margin: 0; }
footer { display: flex; justify-content: space-between; margin-top: 12px; }

@media (width <= 760px) {
  .specimens { grid-template-columns: 1fr 1fr; }
  .small-print { grid-template-columns: 1fr; }
}
