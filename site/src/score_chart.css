/* The margin is one thumb wide, which lines the chart up with the slider. */
.lanes { margin-inline: 16px }

.zone-labels { display: flex; font-size: 0.8rem }
.zone-label { padding: 0 0.4rem 0.3rem; text-align: center; white-space: nowrap; color: var(--tone-text) }

.plot { position: relative; height: clamp(13rem, 27vh, 20rem); user-select: none }
.plot svg { display: block; width: 100%; height: 100% }
path { vector-effect: non-scaling-stroke; stroke-linejoin: round }
.zone { fill: var(--tone); opacity: 0.07 }
.zone.review { opacity: 0.18 }
.area { fill: var(--tone); opacity: 0.2 }
.line { fill: none; stroke: var(--tone); stroke-width: 2.5 }
.part { fill: none; stroke: var(--tone); stroke-dasharray: 2 4 }
.true-size { fill: var(--tone) }

.cutoff-slider { width: 100% }
.axis { position: relative; height: 1.2rem; font-size: 0.75rem; color: var(--muted-foreground) }
.axis span { position: absolute; translate: -50% }
