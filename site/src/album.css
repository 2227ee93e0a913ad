ol { display: flex; flex-wrap: wrap; gap: 8px; margin: 0; padding: 0; list-style: none; }
ol:empty { display: none; }
li { margin: 0; }

.print {
  display: grid;
  grid-template-columns: 68px 76px;
  align-items: center;
  gap: 9px;
  padding: 5px;
  border-radius: 8px;
  background: #0c1528;
  box-shadow: inset 0 0 0 1px var(--border);
  text-align: start;
}

.print:hover { background: #14203a; }
.print[aria-pressed="true"] { box-shadow: inset 0 0 0 1.5px var(--beam); }
.print :global(canvas) { border-radius: 4px; }

.facts { display: grid; color: var(--frost); font-size: 0.76rem; line-height: 1.55; white-space: nowrap; }
.facts strong { color: var(--ice); }
.score.exact { color: var(--brass); font-weight: 600; }
