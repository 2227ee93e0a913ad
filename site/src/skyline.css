.skyline { position: relative; margin-bottom: 10px; }
.sky { position: absolute; width: 100%; height: 100%; object-fit: cover; object-position: 55% 100%; }

.foreground {
  position: relative;
  display: flex;
  align-items: center;
  justify-content: space-between;
  gap: 0 24px;
  max-width: 1480px;
  margin: 0 auto;
  padding: 0 48px;
}

.title { display: grid; gap: 6px; }
h1 { color: #fff; font-size: clamp(1.7rem, 3.2vw, 2.6rem); font-weight: 400; line-height: 1.1; text-shadow: 0 0 28px #8fd3ff66; }
h1 em { color: #aee0ff; white-space: nowrap; }
.title p { color: var(--ice); font-size: 0.92rem; text-shadow: 0 1px 6px var(--night); text-wrap: balance; }

.citadel {
  position: relative;
  flex: none;
  display: grid;
  grid-auto-flow: column;
  grid-auto-columns: 1fr;
  width: min(100%, 600px);
  aspect-ratio: 630 / 180;
  container-type: inline-size;
}

.towers { position: absolute; width: 100%; height: 100%; }

a {
  position: relative;
  display: grid;
  grid-template-rows: 75% 15% 10%;
  place-items: center;
  border-radius: 8px;
  color: var(--ice);
  font-size: 2cqw;
  line-height: 1;
  text-decoration: none;
}

a b { grid-row: 2; font-size: 2.4cqw; }
a :global(.stars) { grid-row: 3; }
a.open b { color: #071228; }
a:hover { background: linear-gradient(transparent, #8fd3ff1f); }
a[aria-current] { background: radial-gradient(50% 60% at bottom, #bfe6ff59, transparent); box-shadow: 0 2px 0 var(--ice); border-radius: 0; }

@media (width <= 1100px) {
  .citadel { width: 52%; }
}

@media (width <= 860px) {
  .foreground { flex-direction: column; padding: 18px 8px 0; }
  .sky { object-position: 72% 100%; opacity: 0.8; }
  .title { justify-items: center; text-align: center; }
  .citadel { width: min(100%, 600px); }
  a { font-size: 2.6cqw; }
  a b { font-size: 2.9cqw; }
}
