.figures { display: grid; grid-template-columns: repeat(4, minmax(0, 1fr)); gap: 1px; margin: 0; overflow: hidden; background: var(--border); border: 1px solid var(--border); border-radius: 0.75rem }
.figures > div { padding: 0.7rem 1rem; background: var(--sheet) }
dt { font-size: 0.85rem; font-weight: 600; color: var(--tone-text) }
dd { margin: 0 }
.amount { font-size: clamp(1.25rem, 2vw, 1.7rem); font-weight: 650; line-height: 1.2; overflow-wrap: anywhere }
.bar { height: 5px; margin-block: 0.3rem; overflow: hidden; border-radius: 3px; background: color-mix(in srgb, var(--tone) 16%, transparent) }
.bar div { height: 100%; background: var(--tone) }

@media (width < 44rem) {
  .figures { grid-template-columns: repeat(2, minmax(0, 1fr)) }
}
