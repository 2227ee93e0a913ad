@import "stet/look";

@palette { color: #8fd3ff }

:root {
  --night: #050914;
  --ice: #cfeaff;
  --frost: #93a9c9;
  --beam: #3ee6a8;
  --font-heading: "Iowan Old Style", "Palatino Linotype", Palatino, Georgia, serif;
}

body { background: var(--night); }

.bench { display: grid; grid-template-columns: 360px 240px; gap: 2rem; align-items: start; }
.picture { display: block; width: 100%; height: auto; }
