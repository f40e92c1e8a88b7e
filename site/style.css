@import "stet/look";

@palette { color: #34506e; gray: warm; buttons: ink }

:root {
  --font-heading: "Iowan Old Style", Charter, "Bitstream Charter", Georgia, serif;
  --paper: light-dark(#f6f3ec, #161514);
  --sheet: light-dark(#fffefb, #201f1d);
}

body { background: var(--paper); font-variant-numeric: tabular-nums }
p { margin: 0 }

/* Each group and each decision has one color, wherever it appears. */
.honest { --tone: light-dark(#2b72b8, #62a7ea); --tone-text: light-dark(#1f5f9e, #84bcf2) }
.fraud { --tone: light-dark(#d6452b, #f2765e); --tone-text: light-dark(#b5341c, #f7917d) }
.accept { --tone: light-dark(#2e8560, #5cc497); --tone-text: light-dark(#206b4b, #74d1a8) }
.review { --tone: light-dark(#c98a0a, #e8b444); --tone-text: light-dark(#855a00, #edc367) }
.decline { --tone: light-dark(#6f4a9c, #b493dd); --tone-text: light-dark(#633f8f, #c4a9e6) }

.page { max-width: 94rem; margin-inline: auto; padding: 1.1rem clamp(0.6rem, 2vw, 1.75rem) 3rem; display: grid; gap: 0.9rem }
.page > * { min-width: 0 }
.masthead { display: flex; flex-wrap: wrap; gap: 0.5rem 1rem; align-items: center; justify-content: space-between }
.masthead h1 { font-size: clamp(1.6rem, 3vw, 2.1rem); line-height: 1.1 }
main { display: grid; gap: 0.9rem; grid-template-columns: minmax(0, 1fr) }

.panel { min-width: 0; padding: 1rem; background: var(--sheet); border: 1px solid var(--border); border-radius: 0.75rem }
.panel > header { display: flex; flex-wrap: wrap; gap: 0.2rem 1rem; align-items: baseline; justify-content: space-between; margin-bottom: 0.7rem }
.panel h2 { font-family: var(--font-heading); font-size: 1.25rem }
.hint { font-size: 0.8rem; color: var(--muted-foreground) }

.legend { display: flex; flex-wrap: wrap; gap: 0.15rem 0.8rem; margin: 0; padding: 0; list-style: none; font-size: 0.78rem }
.legend li { display: flex; gap: 0.3rem; align-items: center; margin: 0 }
.swatch { flex: none; width: 0.75rem; height: 0.75rem; border-radius: 3px; background: var(--tone) }
.swatch.pale { border: 1.5px solid var(--tone); background: color-mix(in srgb, var(--tone) 20%, transparent) }
.swatch.dashed { width: 0; height: 0.9rem; border-left: 2px dashed; border-radius: 0 }
.toolbar { display: flex; flex-wrap: wrap; align-items: center; gap: 0.15rem }

#outcomes { --row-background: var(--sheet) }
#outcomes tbody tr:last-of-type { font-weight: 650 }
#outcomes > p { margin-top: 0.7rem }

@media (width < 44rem) {
  #outcomes table { min-width: 0; font-size: clamp(0.62rem, 3vw, 0.85rem) }
  #outcomes :is(tr, th, td) { height: auto }
  #outcomes :is(th, td) { padding: 0.45rem 0.15rem; font-size: inherit; white-space: nowrap }
}

/* A square drawing, with an axis up its left side and another along its foot. */
.square { display: grid; grid-template-columns: auto minmax(0, 1fr); gap: 0.3rem 0.45rem; max-width: 24rem; margin: 0 auto 0.5rem }
.square svg { width: 100%; overflow: visible }
.square :is(.up, .along) { display: flex; justify-content: space-between; font-size: 0.75rem; color: var(--muted-foreground) }
.square .up { writing-mode: vertical-rl; rotate: 180deg }
.square .along { grid-column: 2 }

@media (width >= 56rem) {
  main { grid-template-columns: minmax(0, 1fr) 19.5rem }
  main > * { grid-column: -3 / -1 }
  #scores { grid-column: -3 }
  #tradeoff { grid-column: -2; grid-row: 2 }
}

@media (width >= 78rem) {
  main { grid-template-columns: 16.5rem minmax(0, 1fr) 19.5rem }
  main > aside { grid-column: 1; grid-row: 1 / span 7; align-self: start }
}

@media (width >= 78rem) and (height >= 44rem) {
  main > aside { position: sticky; top: 0.9rem }
}

/* A projector is short, so the spacing gives way to keep the four figures in sight. */
@media (width >= 78rem) and (height < 50rem) {
  .page { padding-top: 0.6rem }
  .page, main { row-gap: 0.5rem }
  .masthead hgroup { display: flex; flex-wrap: wrap; gap: 0 1rem; align-items: baseline }
  #scores, #tradeoff { padding-block: 0.6rem }
  :is(#scores, #tradeoff) h2 { margin-bottom: 0 }
}
