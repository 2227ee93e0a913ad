/* The words and their rooms all lie in one grid cell, which is as large as the largest of them. */
.steady { display: grid; align-items: start; font-variant-numeric: tabular-nums; }
.steady > * { grid-area: 1 / 1; }
.room::before { content: attr(data-room); visibility: hidden; }
.room.bold { font-weight: bold; }

.steady-page { min-height: max(100dvh, var(--pressed-height)); }
