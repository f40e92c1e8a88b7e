/* The height doesn't depend on the words, or the chart below would jump while it's dragged. */
#verdict { display: grid; grid-template-columns: 5fr 6fr 12.5rem; grid-template-rows: 3.4rem; gap: 0 1rem; align-items: center; white-space: nowrap }
.lead { font-family: var(--font-heading); font-size: clamp(1.05rem, 1.6vw, 1.5rem); line-height: 1.25 }
.lead b { color: var(--tone-text, inherit) }
.dots { display: grid; grid-template-rows: repeat(5, 8px); grid-auto-flow: column; grid-auto-columns: 8px; gap: 2px }
.dots span { border-radius: 50%; background: var(--tone) }
.dots .honest { opacity: 0.55 }

@media (width < 78rem) {
  #verdict { grid-template-columns: minmax(0, 1fr) 12.5rem; grid-template-rows: repeat(2, 3rem) }
  .dots { grid-area: 1 / 2 / 3 }
}

@media (width < 44rem) {
  #verdict { grid-template-columns: minmax(0, 1fr); grid-template-rows: repeat(3, minmax(3.1rem, auto)); white-space: normal }
  .dots { grid-area: auto }
}
