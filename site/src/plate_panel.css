.tools { display: grid; grid-template-columns: repeat(7, 1fr); align-items: center; min-height: 46px; }
.tools button { width: 100%; min-width: 0; color: var(--ice); }
.tools button:disabled { opacity: 0.3; }

.try { margin-top: 24px; border: 1px solid var(--brass); background: #e3c58314; color: var(--brass); }
.try:hover:enabled { background: #e3c5832e; }

/* Solid gold says that the plate looks right, so the pointer alone never brings it. */
.try.ready, .try.ready:hover:enabled { background: var(--brass); color: #1a1204; box-shadow: 0 0 24px -2px var(--brass); }

.refusal { color: #ffb9a8; font-size: 0.82rem; line-height: 1.35; }

@media (forced-colors: active) {
  .try.ready { border: 3px solid Highlight; }
}
