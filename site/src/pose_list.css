.poses { display: grid; grid-template-columns: minmax(0, 1fr); gap: 0.5rem }
.heads { display: flex; max-width: none; justify-content: space-between; padding-inline: 0.25rem 3.25rem; font-size: 0.8rem; color: var(--muted-foreground) }
.place { min-width: 1.1rem; text-align: end; font-size: 0.8rem; color: var(--muted-foreground) }
.pose { display: flex; flex: 1; align-items: center; gap: 0.75rem; min-width: 0 }
.about { flex: 1; min-width: 0; overflow-wrap: anywhere }
.about p { display: flex; flex-wrap: wrap; align-items: center; gap: 0 0.5rem }
.name { width: auto; max-width: 100%; overflow-wrap: anywhere; white-space: normal; text-align: start; font-weight: 550 }
.name:hover { text-decoration: underline }
.about small { color: var(--muted-foreground) }
.given { font-variant-numeric: tabular-nums; font-weight: 550; white-space: nowrap }

.dropped .name, .left-out .name { color: var(--muted-foreground); text-decoration: line-through }
.dropped :global(.drawing), .left-out :global(.drawing) { opacity: 0.35 }
.dropped .given, .left-out .given { font-size: 0.85rem; font-weight: 400 }
.dropped .given { color: var(--clay) }
.left-out .given { color: var(--muted-foreground) }
.add { flex: 1; border-style: dashed; box-shadow: none }
.rest { padding: 0.5rem 0.75rem; border-radius: var(--radius); background: var(--wash) }
@media (min-width: 48rem) {
  .rest { padding-inline-start: 4.4rem }
}

/* A series' heading and its end have rows of their own, so that the handle is beside just the pose. */
.poses :global(li):has(> .entry) { display: grid; grid-template: auto auto auto / auto minmax(0, 1fr); row-gap: 0 }
.poses :global(li):has(> .entry) > :global(button) { grid-area: 2 / 1 }
.entry { display: contents }
.entry > .pose { grid-area: 2 / 2 }
.poses :global(li):has(> .in-series) { box-shadow: inset 0.25rem 0 var(--primary) }
.series { grid-area: 1 / 2; display: flex; align-items: center; gap: 0.75rem; margin-bottom: 0.5rem; padding-bottom: 0.5rem; border-bottom: 1px solid var(--input); color: var(--primary-text) }
.series-end { grid-area: 3 / 2; max-width: none; margin-top: 0.5rem; padding-top: 0.25rem; border-top: 1px solid var(--input); overflow-wrap: anywhere; font-size: 0.8rem; color: var(--primary-text) }

.priority, .saved-for { padding: 0 0.45rem; border: 1px solid transparent; border-radius: 1rem; font-size: 0.72rem; white-space: nowrap }
.saved-for { border-color: var(--primary); color: var(--primary-text); white-space: normal }
.priority-low { border: 1px dashed var(--input); color: var(--muted-foreground) }
.priority-medium { background: var(--muted); color: var(--muted-foreground) }
.priority-high { background: color-mix(in oklab, var(--primary) 22%, var(--card)) }
.priority-essential { background: var(--primary); color: var(--primary-foreground) }
