.steps { margin: 0; padding: 0; list-style: none; counter-reset: step }

li { position: relative; margin: 0; padding: 0 0 0.7rem 2rem; counter-increment: step }
li:last-child { padding-bottom: 0 }

li::before {
  content: counter(step);
  position: absolute;
  inset-inline-start: 0;
  display: grid;
  place-items: center;
  width: 1.4rem;
  height: 1.4rem;
  border-radius: 50%;
  background: color-mix(in srgb, var(--primary) 14%, transparent);
  color: var(--primary-text);
  font-size: 0.75rem;
  font-weight: 600;
}

li.dead-end::before { background: color-mix(in srgb, var(--destructive) 14%, transparent); color: var(--destructive) }

/* The line that joins a step to the next. */
li:not(:last-child)::after {
  content: "";
  position: absolute;
  inset-block: 1.55rem 0.15rem;
  inset-inline-start: calc(0.7rem - 1px);
  border-inline-start: 2px solid var(--border);
}

p { margin: 0 }
.arrow { margin-inline: 0.2rem; color: var(--muted-foreground) }
.why { color: var(--muted-foreground); font-size: 0.9rem; overflow-wrap: anywhere }
.why small { font-style: italic; white-space: nowrap }
