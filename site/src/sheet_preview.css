.why { overflow-wrap: anywhere; white-space: pre-line }

/* On a phone's card, the notice in force has a row of its own. */
section :global(td:has(.notice)) { grid-column: 1 / -1; flex-basis: 100% }
