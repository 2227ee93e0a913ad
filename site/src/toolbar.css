.toolbar { display: flex; flex-wrap: wrap; gap: 8px; margin-top: 8px; }
.toolbar button { border: 1px solid #8fd3ff33; border-radius: 99px; background: #050914a6; color: var(--ice); font-size: 0.82rem; }
.toolbar button:hover { border-color: #8fd3ff99; }

.weathers { display: grid; grid-template-columns: 1fr 1fr; gap: 8px; margin: 16px 0 8px; }
.weathers button { flex-direction: column; gap: 0; height: auto; padding: 12px; border-color: var(--border); background: #14203a; font-size: 1rem; }
.weathers button:hover { border-color: var(--ice); }
.weathers small { color: var(--frost); }

@media (width <= 860px) {
  .toolbar { justify-content: center; gap: 6px; }
  .toolbar button { padding-inline: 10px; }
}
