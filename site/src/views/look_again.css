p { margin: 0 }

.candidates { outline: none }

strong { flex: 0 0 5.5rem }

.stays { --gap: 0.35rem; display: flex; flex: 1; flex-flow: row wrap; font-variant-numeric: tabular-nums }
