.map { overflow-x: auto }
svg { display: block; max-width: none }
path { fill: none; stroke: var(--muted-foreground); stroke-width: 1.25 }
rect { fill: var(--card); stroke: var(--input) }
.part-number { fill: var(--foreground); font-size: 13px }
.caption { fill: var(--muted-foreground); font-size: 12px }

.is-current rect { fill: color-mix(in srgb, var(--success) 11%, var(--card)); stroke: var(--success) }
.is-discontinued rect { fill: color-mix(in srgb, var(--destructive) 9%, var(--card)); stroke: var(--destructive) }
