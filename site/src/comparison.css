b { font-weight: 550 }
small { display: block; color: var(--muted-foreground) }
.cue { font-style: italic }
.dropped { color: var(--clay) }
.total { font-weight: 600 }
