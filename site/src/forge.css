.forge { --beam: #8fd3ff; width: min(720px, 94vw); max-width: none; }
.anvil { display: grid; grid-template-columns: 1fr 1fr; align-items: center; gap: 24px; margin: 20px 4px; }
.anvil :global(.picture) { border-radius: 6px; }

footer { display: flex; flex-wrap: wrap; justify-content: start; gap: 0; margin-top: 14px; }
footer button:last-child { margin-left: auto; }

@media (width <= 560px) {
  .anvil { grid-template-columns: min(100%, 28dvh); justify-content: center; gap: 12px; margin: 14px 0; }
}
