.victory {
  display: grid;
  grid-template-columns: 1.45fr 1fr;
  align-items: center;
  gap: 0;
  width: min(880px, 94vw);
  max-width: none;
  padding: 0;
  border: 1px solid var(--border);
  background: #000;
}

.doorway { position: relative; margin: 0; overflow: hidden; }
.doorway :global(.picture) { mask: radial-gradient(closest-side, #000 82%, transparent); animation: bloom 2.4s ease-out; }

/* The two leaves of the gate, which slide apart. */
.doorway::before, .doorway::after {
  content: "";
  position: absolute;
  z-index: 1;
  top: 0;
  width: 50%;
  height: 100%;
  background: linear-gradient(100deg, #2b5a8f, #8fc3ee 55%, #3c70a8 56%, #d9f0ff);
  animation: slide-apart 1.3s 0.2s ease-in-out both;
}

.doorway::before { --away: -101%; left: 0; }
.doorway::after { --away: 101%; right: 0; scale: -1 1; }

@keyframes slide-apart { to { translate: var(--away); } }
@keyframes bloom { from { scale: 0.45; filter: brightness(2.5); } }

.story { display: grid; justify-items: center; gap: 10px; margin: 0; padding: 24px; text-align: center; }
.story small { color: var(--brass); font-size: 0.72rem; letter-spacing: 0.12em; text-transform: uppercase; }
.story h2 { color: #fff; font-size: 1.9rem; line-height: 1.1; }
.story p { color: var(--frost); font-size: 0.86rem; }
.story .tally, .story .finale { color: var(--ice); font-size: 0.95rem; }
.story :global(.figure) { width: 140px; height: 140px; }
.story :global(.stars) { font-size: 1.7rem; line-height: 1; }
.story .primary { margin-top: 6px; }

@media (width <= 700px) {
  .victory { grid-template-columns: 1fr; }
  .doorway { justify-self: center; width: min(100%, 40dvh); }
  .story { padding-top: 8px; }
  .story :global(.figure) { width: 96px; height: 96px; }
}

@media (forced-colors: active) {
  .story :global(.figure) { background: #000; }
}
