.news { --gap: 0.6rem; padding: 0.9rem 1rem; border-radius: var(--radius); background: color-mix(in srgb, var(--primary) 9%, transparent) }
h2 { display: flex; gap: 0.5rem; align-items: center; margin: 0; font-size: 1rem }
