.lengths { justify-self: start; align-self: start }
.lengths button { flex: 1 0 auto; min-height: 2.75rem; padding-inline: 1.4rem; font-size: 1.05rem }
.lengths button[aria-pressed=true] { background: var(--primary); color: var(--primary-foreground) }
@media print { .lengths { display: none } }
