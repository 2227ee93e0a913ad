.invitation { display: flex; align-items: center; gap: 8px; min-height: 40px; }
.invitation input { flex: 1; min-width: 0; }
.invitation button { flex: none; min-width: 8.5rem; }
