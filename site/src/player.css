.player[open] {
  display: flex; flex-direction: column; gap: 1.5rem; inset: 0; width: 100vw; max-width: none; height: 100dvh; max-height: none;
  margin: 0; padding: 1rem 1.25rem 1.75rem; border: 0; border-radius: 0; background: var(--wash);
}
.player > * { margin: 0 }
.top { display: flex; align-items: center; gap: 0.25rem }
.top p { flex: 1; max-width: none; color: var(--muted-foreground) }

.stage { display: flex; flex: 1; flex-direction: column; align-items: center; justify-content: center; gap: 0.6rem; text-align: center }
.stage :global(.drawing) { width: 30vh; height: 30vh }
.stage h2 { margin: 0; font: 500 clamp(1.6rem, 5vmin, 3rem) / 1.15 var(--font-heading); overflow-wrap: anywhere }
.cue { max-width: 36rem; font-size: 1.15rem; color: var(--muted-foreground) }
.countdown { font-size: clamp(3rem, 12vmin, 6.5rem); font-weight: 300; font-variant-numeric: tabular-nums; line-height: 1.1 }

.controls { display: flex; justify-content: center; gap: 1rem }
.controls button { min-width: 3.25rem; min-height: 3.25rem; border-radius: 2rem }
.controls .icon { background: var(--card) }
.controls .primary { width: 9rem; font-size: 1.05rem }

.progress { display: grid; gap: 0.5rem; align-self: center; width: min(100%, 46rem) }
.progress p { display: flex; max-width: none; justify-content: space-between; gap: 1rem }
.remaining { font-variant-numeric: tabular-nums; white-space: nowrap }
.track { position: relative }
.to-come { position: absolute; inset-block: 0; inset-inline-end: 0; background: var(--wash); opacity: 0.7 }
