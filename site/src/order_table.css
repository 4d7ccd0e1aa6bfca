.sources { color: var(--muted-foreground) }

.packs {
  display: inline-block;
  min-width: 2.4rem;
  padding: 0.15rem 0.6rem;
  border-radius: var(--radius);
  background: color-mix(in srgb, var(--primary) 13%, transparent);
  color: var(--primary-text);
  font-size: 1.05rem;
  text-align: center;
}

.gaps {
  padding: 0.8rem 1rem;
  border: 1px solid rgb(232 160 20 / 55%);
  border-radius: var(--radius);
  background: light-dark(#fff8e6, #2a2110);
}

.gaps h3 { display: flex; gap: 0.5rem; align-items: center; margin: 0 0 0.3rem; font-size: 1rem }
.gaps ul { display: grid; gap: 0.3rem; margin: 0; padding: 0; list-style: none }
