ul { display: grid; grid-template-columns: 1fr 1fr; gap: 8px; margin: 0; padding: 0; list-style: none; }
ul:empty { display: none; }

li {
  display: flex;
  align-items: center;
  gap: 8px;
  margin: 0;
  padding: 3px 6px;
  border-radius: 8px;
  background: #0c1528;
  font-size: 0.82rem;
}

li div { display: grid; line-height: 1.35; }
li small { color: var(--frost); font-size: 0.74rem; }
li .found { color: var(--brass); }
li svg { flex: none; width: 42px; height: 42px; }
path { fill: none; stroke: var(--frost); stroke-width: 0.4; stroke-dasharray: 0.7 0.6; }
circle { fill: var(--beam); }

.offer { display: flex; align-items: center; gap: 12px; }
.offer button { flex: none; border-color: var(--border); background: #0c1528; }
.offer b { color: var(--ice); }

@media (forced-colors: active) {
  path { stroke: CanvasText; }
  circle { fill: CanvasText; }
}
