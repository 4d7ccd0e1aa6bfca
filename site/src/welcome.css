.welcome {
  display: grid;
  grid-template-columns: repeat(auto-fit, minmax(min(22rem, 100%), 1fr));
  gap: 2.5rem 4rem;
  align-content: center;
  align-items: center;
  max-width: 62rem;
  min-height: 100dvh;
  margin-inline: auto;
  padding: 2rem 1.25rem;
}

h1 { font-size: 2.3rem; line-height: 1.15 }
.muted { font-size: 1.1rem }
.product { display: flex; gap: 0.5rem; align-items: center; font-weight: 600; color: var(--primary-text) }

ol { margin: 0.5rem 0 0; padding: 0; list-style: none }

li {
  display: grid;
  margin: 0;
  padding: 0.5rem 1rem;
  border-inline-start: 3px solid var(--border);
  color: var(--muted-foreground);
}

li:last-child { border-color: var(--primary); color: var(--foreground) }
