/* The margin is one thumb wide, which lines the chart up with the slider. */
.lanes { margin-inline: 16px }

.zone-labels { display: flex; font-size: 0.8rem }
.zone-label { padding: 0 0.4rem 0.3rem; text-align: center; white-space: nowrap; color: var(--tone-text) }

.cutoff-slider { width: 100% }

/* The widget points with each thumb's inner edge, so both halves move in by half a thumb. Each is
   cut off where they meet, which leaves either thumb a side to be grabbed by. */
.cutoff-slider :global(input:first-of-type) { translate: 8px; clip-path: inset(-8px 8px -8px -8px) }
.cutoff-slider :global(input:last-of-type) { translate: -8px; clip-path: inset(-8px -8px -8px 8px) }

.axis { position: relative; height: 1.2rem; font-size: 0.75rem; color: var(--muted-foreground) }
.axis span { position: absolute; translate: -50% }
header + .hint { margin: -0.5rem 0 0.6rem }

@media (width < 23rem) {
  .zone-label b { display: block }
}
