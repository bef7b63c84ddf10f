.proposals { display: flex; gap: 0.5rem }
.primary { flex: 1 }
