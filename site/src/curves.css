.plot { position: relative; height: clamp(13rem, 27vh, 20rem); user-select: none; touch-action: pan-y }
.plot svg { display: block; width: 100%; height: 100% }
path { vector-effect: non-scaling-stroke; stroke-linejoin: round }
.zone { fill: var(--tone); opacity: 0.07 }
.zone.review { opacity: 0.18 }
.area { fill: var(--tone); opacity: 0.2 }
.line { fill: none; stroke: var(--tone); stroke-width: 2.5 }
.part { fill: transparent; cursor: move; stroke: var(--tone); stroke-dasharray: 2 4 }
.true-size { fill: var(--tone); pointer-events: none }

/* A cutoff or a peak is a clear box, which makes it easier to hit. The grips and the rings share
   one layer above all those boxes, so they stack as `back_to_front` in pressing.stet lists them,
   and a press takes what shows. A `translate` or a `z-index` on a box would carry its grip or ring
   into the box's own layer, so they're placed by margins. */
.grip, .ring, .peak span { position: absolute; z-index: 2 }

/* Each cutoff is grabbed mostly from its outer side, so both can be reached when they meet. */
.cutoff { position: absolute; inset-block: 0; width: 18px; cursor: ew-resize; touch-action: none; margin-left: calc(-1 * var(--line)) }
.cutoff.review { --line: 13px; --grip: 2px }
.cutoff.decline { --line: 5px; --grip: 26px }
.cutoff::before { content: ""; position: absolute; inset-block: 0; left: calc(var(--line) - 1px); border-left: 2px solid var(--tone) }
.grip {
  top: var(--grip); left: var(--line); translate: -50%;
  display: grid; place-items: center; width: 30px; height: 22px; border-radius: 11px;
  background: var(--tone); color: var(--sheet);
}

/* The advice is dashed, and its tags hang below the grips, each at its own depth. */
.advised { position: absolute; inset-block: 0; margin-left: -1px; border-left: 2px dashed var(--tone); pointer-events: none }
.advised.review { --tag: 45% }
.advised.decline { --tag: calc(45% + 1.3rem) }
.advised span {
  position: absolute; z-index: 1; top: var(--tag); left: -1px; translate: -50%; padding: 0 0.25rem;
  border: 1px dashed var(--tone); border-radius: 4px; background: var(--sheet);
  font-size: 0.72rem; font-weight: 600; line-height: 1rem; color: var(--tone-text);
}

.peak { position: absolute; width: 32px; height: 32px; margin: 0 0 -16px -16px; border-radius: 50%; cursor: move; touch-action: none }
.ring { inset: 7px; border: 3px solid var(--tone); border-radius: 50%; background: var(--sheet) }
.peak:hover .ring, .cutoff:hover .grip { box-shadow: 0 0 0 5px color-mix(in srgb, var(--tone) 25%, transparent) }
.peak span { bottom: 26px; left: 50%; translate: -50%; font-size: 0.8rem; font-weight: 600; white-space: nowrap; color: var(--tone-text); pointer-events: none }
