path { fill: none; vector-effect: non-scaling-stroke; stroke-linejoin: round }
.grid { stroke: var(--border) }
.under { fill: var(--foreground); opacity: 0.045 }
.guessing { stroke: var(--muted-foreground); stroke-dasharray: 3 4 }
.line { stroke: var(--foreground); stroke-width: 2.5 }
circle { fill: var(--tone); stroke: var(--sheet); stroke-width: 0.6 }
text { font-size: 4.8px; fill: var(--muted-foreground) }
g text { font-weight: 600; fill: var(--tone-text); stroke: var(--sheet); stroke-width: 0.8; paint-order: stroke }
