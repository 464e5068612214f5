.ribbon { display: flex; height: 1.5rem; overflow: hidden; border-radius: 0.4rem }
.ribbon span { flex-basis: 0; box-shadow: inset -1.5px 0 var(--card) }
.part-whole { background: light-dark(#6f9478, #7fa688) }
.part-right, .part-left { background: light-dark(#d49a76, #c98f6b) }
.part-rest { background: light-dark(#7d86ad, #8d96c0) }

.ribbon-key { display: flex; flex-wrap: wrap; gap: 0 1rem; font-size: 0.75rem; color: var(--muted-foreground) }
.ribbon-key i { display: inline-block; width: 0.6rem; height: 0.6rem; margin-inline-end: 0.3rem; border-radius: 2px }
.ribbon, .ribbon-key { print-color-adjust: exact }
