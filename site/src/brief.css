.brief { display: flex; align-items: center; justify-content: space-between; gap: 32px; margin: 0 24px 14px; }
.brief > div { display: flex; align-items: center; gap: 20px; min-height: 44px; }
h2 { flex: none; color: #fff; font-size: 1.6rem; font-weight: 400; }
p { max-width: 44rem; padding-left: 20px; border-left: 1px solid var(--border); color: #b9cbe6; font-size: 0.88rem; line-height: 1.45; }

dl { display: flex; gap: 22px; margin: 0; }
dl div { display: flex; flex-direction: column-reverse; align-items: center; }
dt { color: var(--frost); font-size: 0.66rem; font-weight: 400; letter-spacing: 0.08em; text-transform: uppercase; }
dd { margin: 0; color: #fff; font-size: 1.4rem; font-variant-numeric: tabular-nums; line-height: 1.15; }

.stars { color: #33456b; white-space: nowrap; }
.earned { color: var(--brass); }

@media (width <= 1000px) {
  .brief { align-items: start; gap: 16px; margin: 4px 0 16px; }
  .brief > div { display: grid; gap: 6px; }
  p { padding: 0; border: 0; }
}

@media (width <= 560px) {
  .brief { display: grid; justify-content: stretch; gap: 8px; text-align: center; }
  dl { justify-content: center; }
}

/* An earned star is solid, and the others are hollow. */
@media (forced-colors: active) {
  .stars { forced-color-adjust: none; background: Canvas; color: Canvas; -webkit-text-stroke: 0.06em CanvasText; }
  .earned { color: CanvasText; }
}
