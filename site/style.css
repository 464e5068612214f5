@import "stet/look";

/* The build works out the page's colors from this one. A screen's own styles are beside its file. */
@palette { color: #4a6b52; gray: warm }

:root {
  --radius: 0.75rem;
  --font-heading: "Iowan Old Style", "Palatino Linotype", Palatino, Charter, Georgia, serif;
  --wash: color-mix(in oklab, var(--primary) 10%, var(--card));
  --clay: light-dark(#a85a34, #e2a17e);
}

p:where(:not(.flow > *, hgroup > *)) { margin: 0 }
h1 { font-size: 2rem; font-weight: 500; overflow-wrap: anywhere }
hgroup p, dialog h2 { overflow-wrap: anywhere }
.brand { font-family: var(--font-heading); font-size: 1.25rem }
.account-link { display: flex; align-items: center; gap: 0.5rem; color: inherit; text-decoration: none }
.written { white-space: pre-line; overflow-wrap: anywhere }
.alert { max-width: none }
.short-form { max-width: 26rem }
.pair { display: grid; grid-template-columns: repeat(2, minmax(0, 1fr)); gap: 1rem; align-items: start }
.drawing { flex: none; width: 2.75rem; height: 2.75rem; color: var(--primary-text) }
.drawing.mirrored { transform: scaleX(-1) }

/* Where the top bar has the person's name, that's cut short to fit. */
@media (width > 48rem) {
  .row:has(> .account-link) { flex: 1 1 0; flex-wrap: nowrap; justify-content: end; min-width: 0 }
  .account-link { min-width: 0 }
  .account-link > .wide-only { overflow: hidden; text-overflow: ellipsis; white-space: nowrap }
}

/* A main column, and a narrower one that goes below it on a small screen. */
.beside { display: grid; grid-template-columns: minmax(0, 1fr); gap: 2rem; align-items: start }
@media (min-width: 60rem) {
  .beside { grid-template-columns: minmax(0, 1fr) 22rem }
}

/* Signing in */
.welcome {
  display: flex; flex-wrap: wrap; align-items: center; align-content: center; justify-content: center;
  gap: 2rem 5rem; min-height: 100dvh; padding: 1.5rem; background: var(--wash);
}
.welcome > * { flex: 0 1 26rem; margin: 0 }
.welcome .brand { display: flex; align-items: center; gap: 0.5rem; color: var(--primary-text) }
.motto { font: 500 clamp(1.9rem, 5vw, 2.9rem) / 1.12 var(--font-heading) }
.sign-in { width: 100%; max-width: 24rem; margin-inline: auto }
.signed-out { visibility: hidden }
.sign-in-again { width: 26rem; border: 0; background: none; box-shadow: none }
.sign-in-again[open] { display: grid; gap: 1rem }
.sign-in-again > .row { order: -1 }
.sign-in-again::backdrop { background: var(--background) }
fieldset[name=code] { display: contents }
