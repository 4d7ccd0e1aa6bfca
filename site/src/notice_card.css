.notice {
  display: grid;
  gap: 0.3rem;
  padding: 0.8rem 1rem;
  border: 1px solid var(--border);
  border-inline-start: 3px solid var(--primary);
  border-radius: var(--radius);
  background: var(--card);
}

.discontinued { border-inline-start-color: var(--destructive) }
.current { border-inline-start-color: var(--success) }
.change { border-inline-start-color: rgb(232 160 20) }
.lapsed { border-inline-start-color: var(--border); background: none; color: var(--muted-foreground) }

h3 { margin: 0; font-size: 1rem; font-weight: 500; color: inherit }
.description { margin: -0.2rem 0 0; color: var(--muted-foreground); font-size: 0.85rem }
.reason { margin: 0; overflow-wrap: anywhere; white-space: pre-line }
dl { display: grid; grid-template-columns: auto minmax(0, 1fr); gap: 0.1rem 0.75rem; align-items: baseline; margin: 0 }
dt { color: var(--muted-foreground) }
dd { margin: 0; overflow-wrap: anywhere }
footer { display: flex; flex-wrap: wrap; gap: 0.25rem 0.75rem; align-items: center; color: var(--muted-foreground) }
