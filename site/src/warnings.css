#risk { display: block; width: 100%; height: 2.1rem; margin-block: 0.15rem 0.2rem }
rect { fill: var(--tone) }
rect.honest { opacity: 0.45 }

/* Each kind of flag has a row of its own, since the two can overlap. */
.marks { position: relative; height: 2.4rem; margin-bottom: -0.5rem }
.mark, li { --ink: light-dark(#1f5f9e, #84bcf2) }
.backwards { --ink: light-dark(#a02a63, #f090bd) }
.mark {
  position: absolute; box-sizing: content-box; height: 1rem; overflow: clip; border-top: 2px solid; border-radius: 0 0 4px 4px;
  font-size: 0.72rem; font-weight: 600; line-height: 1rem; text-align: center; text-decoration: none;
  color: var(--ink); background: color-mix(in srgb, var(--ink) 10%, transparent);
}
.mark.backwards { top: 1.25rem }

/* A mark is one line high, so a sign or a title that doesn't fit wraps out of sight, whole. The
   empty box in front lets even the sign do that. */
.mark::before, .mark span { content: ""; display: inline-block; height: 1rem; vertical-align: top; white-space: nowrap }

ul { display: grid; grid-template-columns: repeat(auto-fit, minmax(min(16rem, 100%), 1fr)); gap: 0.7rem; margin: 0; padding: 0; list-style: none }
li { margin: 0; padding: 0.75rem 0.9rem; border-radius: 0.5rem; background: color-mix(in srgb, var(--ink) 8%, transparent) }
h3 { margin-bottom: 0.2rem; font-size: 0.95rem; color: var(--ink) }
.evidence { margin-top: 0.3rem }
