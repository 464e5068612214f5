.choices { display: flex; flex-wrap: wrap; align-items: center; justify-content: space-between; gap: 1rem }
.filters { display: flex; gap: 0.5rem; min-width: 0 }
.filters > * { min-width: 0 }
.filters select { flex: none; width: auto }

.offers { display: grid; grid-template-columns: repeat(auto-fill, minmax(min(18rem, 100%), 1fr)); gap: 1.25rem; padding: 0; list-style: none }
.offer { position: relative; display: flex; flex-direction: column; gap: 0; margin: 0; padding: 0; overflow: hidden }
.offer:hover, .offer:focus-within { border-color: var(--primary) }

.frieze { display: flex; justify-content: center; gap: 0.5rem; min-height: 7rem; padding: 1.75rem 1rem 1.25rem; background: color-mix(in oklab, var(--tint) 15%, var(--card)) }
.frieze :global(.drawing) { flex: 0 1 4rem; min-width: 0; height: 4rem; color: var(--tint) }
.level-gentle { --tint: light-dark(#5c6694, #a9b1d9) }
.level-moderate { --tint: var(--primary-text) }
.level-strong { --tint: var(--clay) }

.words { display: flex; flex: 1; flex-direction: column; gap: 0.25rem; padding: 1rem 1.25rem 1.25rem; overflow-wrap: anywhere }
h2 { margin: 0; font: 500 1.4rem var(--font-heading) }
h2 a { color: inherit; text-decoration: none }
h2 a::after { content: ""; position: absolute; inset: 0 }
.summary { flex: 1; margin-block: 0.4rem 0.6rem }
.facts { font-size: 0.85rem; font-weight: 550 }
