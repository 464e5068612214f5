.routine { display: grid; grid-template-columns: minmax(0, 1fr); gap: 1.25rem; width: 100%; max-width: 46rem; margin-inline: auto }
.routine > * { margin: 0 }
.toolbar { display: flex; flex-wrap: wrap; align-items: center; justify-content: space-between; gap: 0.75rem }
.toolbar .primary { min-height: 2.75rem; padding-inline: 1.25rem }

.steps { padding: 0; list-style: none }
.steps li { display: flex; align-items: center; gap: 0.9rem; margin: 0; padding: 0.6rem 0.75rem; border-top: 1px solid var(--border); break-inside: avoid }
.steps .in-series { border-inline-start: 3px solid var(--clay) }
.steps .side-begins { margin-top: 0.75rem }
.steps .step-left:not(.in-series) { padding-top: 0; border-top: 0 }
.steps .step-rest { border-top: 0; border-radius: var(--radius); background: var(--wash) }
.steps .end-of-class { border-top: 0; color: var(--muted-foreground) }
.start { flex: none; width: 2.6rem; color: var(--muted-foreground); font-variant-numeric: tabular-nums; text-align: end }
.about { flex: 1; min-width: 0; overflow-wrap: anywhere }
.about h2 { margin: 0; font: 550 1rem var(--font-sans) }
.round { color: var(--clay); font-size: 0.85rem }
.prepares { color: var(--primary-text); font-size: 0.8rem }
.held { font-size: 1.05rem; font-weight: 550; font-variant-numeric: tabular-nums }

@media (max-width: 30rem) {
  .toolbar > :global(*), .toolbar .primary { flex: 1 0 auto }
  .toolbar .row { flex-basis: 100% }
  .steps li { gap: 0.6rem; padding-inline: 0.25rem }
}
@media print { .toolbar { display: none } }
