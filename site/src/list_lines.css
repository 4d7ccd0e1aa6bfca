.lines { margin: 0; padding: 0; list-style: none }

.line {
  display: grid;
  gap: 0.6rem;
  margin: 0;
  padding: 0.8rem 0;
  border-top: 1px solid var(--border);
  break-inside: avoid;
}

.heading { display: flex; gap: 0.25rem; align-items: center }
.asked { display: flex; flex: 1; flex-wrap: wrap; gap: 0.1rem 0.6rem; align-items: center; min-width: 0 }
.asked :global(.pieces) { font-size: 1.1rem; font-weight: 600 }

.line-form { display: flex; flex-wrap: wrap; gap: 0.5rem; align-items: start; max-width: 44rem }
.line-form input { width: 100% }
.quantity { width: 6rem }
.grow { flex: 1 1 12rem }
