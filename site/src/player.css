/* Nobody can scroll from inside a pose. So the picture shrinks, names are cut short, and the cue scrolls by itself. */
.player[open] {
  display: flex; flex-direction: column; gap: min(1.5rem, 2.5vh); inset: 0; width: 100vw; max-width: none; height: 100dvh; max-height: none;
  margin: 0; padding: 1rem 1.25rem 1.75rem; border: 0; border-radius: 0; background: var(--wash);
}
.player > * { margin: 0 }
.top { display: flex; align-items: center; gap: 0.25rem }
.top > p { flex: 1; max-width: none; overflow: hidden; color: var(--muted-foreground); text-overflow: ellipsis; white-space: nowrap }
.top:has(.notices) > p { display: none }
.notices { flex: 1; max-height: 3.25rem; overflow-y: auto; font-size: 0.8rem; line-height: 1.25 }
.notices > :global(*) { display: flex; align-items: center; gap: 0.5rem }

.stage { display: flex; flex: 1; flex-direction: column; align-items: center; justify-content: center; gap: 0.6rem; min-height: 0; text-align: center }
.stage :global(.drawing) { flex: 1 0 3rem; width: min(100%, 30vh); min-height: 0; max-height: 30vh }
.stage h2 { --name-lines: 3; margin: 0; font: 500 clamp(1.6rem, 5vmin, 3rem) / 1.15 var(--font-heading) }
.cue { max-width: min(100%, 36rem); overflow-y: auto; overscroll-behavior: contain; font-size: 1.15rem; color: var(--muted-foreground) }
.countdown { font-size: clamp(3rem, 12vmin, 6.5rem); font-weight: 300; font-variant-numeric: tabular-nums; line-height: 1.1 }

.name { display: -webkit-inline-box; -webkit-box-orient: vertical; -webkit-line-clamp: var(--name-lines); overflow: hidden; overflow-wrap: anywhere; vertical-align: bottom }
.side { display: inline-block; white-space: nowrap }
.round { --name-lines: 1; display: flex; gap: 0.3em; max-width: 100%; font-weight: 550; color: var(--primary-text); word-break: break-all }
.count { white-space: nowrap }
.stage:has(.round) h2 { --name-lines: 2 }

.controls { display: flex; justify-content: center; gap: 1rem }
.controls button { min-width: 3.25rem; min-height: 3.25rem; border-radius: 2rem }
.controls .icon { background: var(--card) }
.controls .primary { width: 9rem; font-size: 1.05rem }

.progress { display: grid; gap: 0.5rem; align-self: center; width: min(100%, 46rem) }
.progress p { display: flex; max-width: none; justify-content: space-between; gap: 1rem }
.next { --name-lines: 1; word-break: break-all }
.remaining { font-variant-numeric: tabular-nums; white-space: nowrap }
.track { position: relative }
.to-come { position: absolute; inset-block: 0; inset-inline-end: 0; background: var(--wash); opacity: 0.7 }

/* On its side, a phone has the words in one half, and the countdown and the buttons in the other. */
@media (orientation: landscape) and (max-height: 35rem) {
  .player[open] {
    display: grid; gap: 0.4rem 1rem; padding-block: 0.25rem 0.75rem;
    grid-template:
      "top      top      top"       auto
      "title    picture  countdown" auto
      "cue      picture  countdown" minmax(0, 1fr)
      "cue      controls controls"  auto
      "progress progress progress"  auto
      / minmax(0, 2fr) minmax(0, 1fr) 1fr;
  }
  .player[open]:has(.round) {
    grid-template:
      "top      top      top"       auto
      "title    round    round"     auto
      "title    picture  countdown" auto
      "cue      picture  countdown" minmax(0, 1fr)
      "cue      controls controls"  auto
      "progress progress progress"  auto
      / minmax(0, 2fr) minmax(0, 1fr) 1fr;
  }
  .top { grid-area: top }
  .stage { grid-area: title / title / controls / controls }
  .current { display: contents }
  .current h2 { --name-lines: 2; grid-area: title; text-align: start }
  .round { grid-area: round; justify-content: center }
  .current .cue { grid-area: cue; text-align: start }
  .current :global(.drawing) { grid-area: picture; width: 100%; height: 100%; max-height: none }
  .countdown { grid-area: countdown; place-self: center }
  .controls { grid-area: controls }
  .progress { grid-area: progress; gap: 0.25rem; width: auto }
  .track :global(.ribbon) { height: 0.6rem }
}
