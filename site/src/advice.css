#advice { display: flex; flex-direction: column; gap: 0.8rem; justify-content: space-between }
#advice header { margin: 0 }
.decisions { display: grid; grid-template-columns: repeat(3, 1fr); gap: 0.5rem; margin: 0; padding: 0; list-style: none }
.decisions li { margin: 0; padding: 1.1rem 0.3rem; border-radius: 0.5rem; text-align: center; color: var(--tone-text); background: color-mix(in srgb, var(--tone) 12%, transparent) }
.decisions b { display: block; font-size: clamp(1.3rem, 2.6vw, 2.2rem); line-height: 1.2 }
button { align-self: start }
