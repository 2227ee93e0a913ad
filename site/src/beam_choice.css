.beams { display: grid; grid-template-columns: repeat(4, 1fr); gap: 0; }

.beams button {
  display: grid;
  justify-items: center;
  gap: 5px;
  padding: 7px 0 3px;
  border-radius: 8px;
  color: var(--frost);
  font-size: 0.72rem;
}

.beams button::before {
  content: "";
  width: 13px;
  height: 13px;
  rotate: 45deg;
  border-radius: 2px;
  background: linear-gradient(135deg, #fff -30%, var(--gem) 55%);
  opacity: 0.6;
}

.beams button:hover { background: #9fc4ff14; }
.beams button[aria-pressed="true"] { color: #fff; background: color-mix(in srgb, var(--gem) 18%, transparent); }
.beams button[aria-pressed="true"]::before { opacity: 1; box-shadow: 0 0 12px 2px var(--gem); }

@media (forced-colors: active) {
  .beams button::before { forced-color-adjust: none; }
}
