.gate-face {
  display: block;
  width: 100%;
  height: auto;
  border-radius: 4px;
  box-shadow: 0 0 0 3px #0a1122, 0 0 0 4px #7fb2e0, 0 0 34px color-mix(in srgb, var(--beam) 22%, transparent);
  cursor: crosshair;
  touch-action: none;
}

.mount :global(.figure) { position: absolute; inset: 0; width: 100%; height: 100%; background: #05091466; pointer-events: none; }

.shutter-state {
  display: flex;
  flex-wrap: wrap;
  justify-content: space-between;
  gap: 0 0.25rem;
  margin-top: 36px;
  color: var(--frost);
  font-size: 0.75rem;
}

.shutter-state button { min-height: 0; height: auto; font-size: inherit; }

.expose { border: 0; background: var(--beam); color: #04101a; box-shadow: 0 0 22px -4px var(--beam); }
.expose:hover { filter: brightness(1.12); }
.expose:disabled { background: #9fc4ff14; color: var(--frost); box-shadow: none; opacity: 1; }
