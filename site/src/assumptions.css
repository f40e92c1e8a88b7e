aside { display: grid; grid-template-columns: repeat(auto-fit, minmax(14rem, 1fr)); gap: 1.1rem 2rem; align-items: start; font-size: 0.85rem }
section { display: grid; gap: 0.35rem }
aside section h2 { font-size: 1.1rem }
label { display: grid; grid-template-columns: 1fr 5.6rem; gap: 0.4rem; align-items: center; font-size: inherit; font-weight: 400 }
label input { grid-area: 1 / 2; width: 100%; min-width: 0; min-height: 0; height: 1.9rem; padding: 0 0.5rem; text-align: end }
input:invalid { border-color: var(--destructive); outline-color: var(--destructive) }
input[type="range"] { width: 100%; min-height: 0; height: 1.4rem; accent-color: var(--tone); --primary: var(--tone) }
#odds { font-size: 1.5rem; font-weight: 650; line-height: 1.1; color: var(--tone-text) }
.hump { display: grid; grid-template-columns: 1fr auto }
.hump input { grid-column: 1 / -1 }
