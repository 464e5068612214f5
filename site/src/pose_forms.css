.field { display: grid; gap: 0.375rem }
.picture { display: flex; align-items: end; gap: 0.5rem }
.picture label { flex: 1; min-width: 0 }
.suggestion { display: flex; align-items: center; gap: 0.5rem }
.suggestion :global(.drawing) { width: 1.75rem; height: 1.75rem }
.choices { display: flex; flex-wrap: wrap; gap: 0.5rem 1.25rem }
.preparation :global(.field-error) { flex-basis: 100%; padding: 0 0.4rem 0.2rem }
