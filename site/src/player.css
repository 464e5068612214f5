/* Nobody can scroll from inside a pose. So the picture shrinks, names are cut short, and the cue scrolls by itself. */
.player[open] {
  /* Large text only grows as far as there's room, and the gaps and buttons stay as they are. */
  --room: min(5vw, 3vh);
  --unit: min(1rem, max(16px, var(--room)));
  font-size: min(1em, var(--unit));
  display: flex; flex-direction: column; gap: min(24px, 2.5vh); inset: 0; width: 100vw; max-width: none; height: 100dvh; max-height: none;
  margin: 0; padding: 16px 20px 28px; border: 0; border-radius: 0; background: var(--wash);
}
.player > * { margin: 0 }

/* If large text made the page underneath too wide, a phone would let the timer slide with it. */
:global(.shell):has(.player) { overflow-x: clip }

.top { display: flex; align-items: center; gap: 4px }
.top > button { min-width: 0; min-height: 0; width: 44px; height: 44px }
.top > p { flex: 1; max-width: none; overflow: hidden; color: var(--muted-foreground); text-overflow: ellipsis; white-space: nowrap }
.top:has(.notices) > p { display: none }
.notices { flex: 1; max-height: calc(3.25 * var(--unit)); overflow-y: auto; font-size: calc(0.8 * var(--unit)); line-height: 1.25 }
.notices > :global(*) { display: flex; align-items: center; gap: 8px }
.notices :global(button) { min-height: 44px }

.stage { display: flex; flex: 1; flex-direction: column; align-items: center; justify-content: center; gap: 9px; min-height: 0; text-align: center }
.stage :global(.drawing) { flex: 1 0 36px; width: min(100%, 30vh); min-height: 0; max-height: 30vh }
.stage h2 { --name-lines: 3; margin: 0; font: 500 clamp(1.6 * var(--unit), 5vmin, 3 * var(--unit)) / 1.15 var(--font-heading) }
.cue { max-width: min(100%, 36 * var(--unit)); overflow-y: auto; overscroll-behavior: contain; font-size: calc(1.15 * var(--unit)); color: var(--muted-foreground) }
.countdown { font-size: clamp(3 * var(--unit), 12vmin, 6.5 * var(--unit)); font-weight: 300; font-variant-numeric: tabular-nums; line-height: 1.1 }

.name { display: -webkit-inline-box; -webkit-box-orient: vertical; -webkit-line-clamp: var(--name-lines); overflow: hidden; overflow-wrap: anywhere; vertical-align: bottom }
.side { display: inline-block; white-space: nowrap }
.round { --name-lines: 1; display: flex; gap: 0.3em; max-width: 100%; font-weight: 550; color: var(--primary-text); word-break: break-all }
.count { white-space: nowrap }
.stage:has(.round) h2 { --name-lines: 2 }

.controls { display: flex; justify-content: center; gap: 16px }
.controls button { min-width: 52px; min-height: 52px; border-radius: 32px }
.controls .icon { width: 52px; background: var(--card) }
.controls .primary { width: calc(9 * var(--unit)); font-size: calc(1.05 * var(--unit)) }

.progress { display: grid; gap: 8px; align-self: center; width: min(100%, 46 * var(--unit)) }
.progress p { display: flex; max-width: none; justify-content: space-between; gap: 16px }
.next { --name-lines: 1; word-break: break-all }
.remaining { font-variant-numeric: tabular-nums; white-space: nowrap }
.track { position: relative }
.track :global(.ribbon) { height: 24px }
.to-come { position: absolute; inset-block: 0; inset-inline-end: 0; background: var(--wash); opacity: 0.7 }

/* On its side, a phone has the words in one half, and the countdown and the buttons in the other. */
@media (orientation: landscape) and (max-height: 560px) {
  .player[open] {
    --room: min(2.8vw, 5.6vh);
    display: grid; gap: 6px 16px; padding-block: 4px 12px;
    grid-template:
      "top      top      top"       auto
      "title    picture  countdown" auto
      "cue      picture  countdown" minmax(0, 1fr)
      "cue      controls controls"  auto
      "progress progress progress"  auto
      / minmax(0, 2fr) minmax(0, 1fr) 1fr;
  }
  .player[open]:has(.round) {
    grid-template:
      "top      top      top"       auto
      "title    round    round"     auto
      "title    picture  countdown" auto
      "cue      picture  countdown" minmax(0, 1fr)
      "cue      controls controls"  auto
      "progress progress progress"  auto
      / minmax(0, 2fr) minmax(0, 1fr) 1fr;
  }
  .top { grid-area: top }
  .stage { grid-area: title / title / controls / controls }
  .current { display: contents }
  .current h2 { --name-lines: 2; grid-area: title; text-align: start }
  .round { grid-area: round; justify-content: center }
  .current .cue { grid-area: cue; text-align: start }
  .current :global(.drawing) { grid-area: picture; width: 100%; height: 100%; max-height: none }
  .countdown { grid-area: countdown; place-self: center }
  .controls { grid-area: controls }
  .progress { grid-area: progress; gap: 4px; width: auto }
  .track :global(.ribbon) { height: 10px }
}
