.lot { margin: 0; font-weight: 600 }
.receiver { display: flex; align-items: center; gap: 8px; margin-top: 6px }
.name { flex: 1; white-space: nowrap }
