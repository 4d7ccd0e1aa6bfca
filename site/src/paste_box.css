.pasted { min-height: 11rem; max-height: 45vh; font-family: var(--font-code); tab-size: 18; white-space: pre }
.row small { flex: 1 1 16rem }
.problems { margin: 0; padding: 0; list-style: none; color: var(--destructive); font-size: 0.9rem; overflow-wrap: anywhere }
