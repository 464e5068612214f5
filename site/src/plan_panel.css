.plan :global([role=tab]) { flex: 1; justify-content: center }
.misfit { display: inline-flex; color: var(--clay) }

.figures { display: flex; justify-content: space-between; gap: 1rem; margin: 0 }
.figures dt { font-size: 0.75rem; color: var(--muted-foreground) }
.figures dd { margin: 0; font: 500 1.35rem var(--font-heading); font-variant-numeric: lining-nums }

summary { font-weight: 600 }
.rule { font-size: 0.85rem; color: var(--muted-foreground) }
ul { display: grid; gap: 0.6rem; margin: 0.5rem 0 0; padding: 0; list-style: none }
li { padding-inline-start: 0.7rem; border-inline-start: 2px solid var(--border); font-size: 0.85rem; overflow-wrap: anywhere }
li b { display: block; font-weight: 550 }
li span { color: var(--muted-foreground) }
.notes-left_out li { border-color: var(--muted-foreground) }
.notes-round_cut li, .notes-dropped li { border-color: var(--clay) }
.notes-round_spared li, .notes-spared li { border-color: var(--primary) }

/* The reasons stay in view beside a long list of poses. */
@media screen and (min-width: 60rem) {
  .plan { position: sticky; top: 4.5rem; max-height: calc(100dvh - 5.5rem); overflow-y: auto }
  .plan > :global(*) { flex-shrink: 0 }
}
