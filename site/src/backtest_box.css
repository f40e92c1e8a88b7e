.halves { display: grid; grid-template-columns: repeat(auto-fit, minmax(min(20rem, 100%), 1fr)); gap: 0.8rem 2rem; align-items: start }
form, #in-use { display: grid; gap: 0.6rem; justify-items: start; margin: 0 }
textarea { width: 100%; min-height: 5.2rem; max-height: 15rem; font-family: ui-monospace, monospace; white-space: pre; overflow: auto }
