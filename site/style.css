@import "stet/look";

/* The build works out the page's colors, for light and dark, from this one. */
@palette { color: #5b5bd6 }

/* A name or a reason may be one long word, and can turn up in any message. */
body { overflow-wrap: anywhere }
.list small { white-space: normal }
td.role { min-width: max-content }
td.wrap { min-width: 10rem; max-width: 20rem }

/* Accents can be piled on one letter until they reach the next row. */
.glass, .status, .alert, .chip, td, hgroup p, .night h2 a, .list > li, .chores > li, .me .wide-only, dialog :is(h2, p) { overflow-y: clip }

.sign-in { width: 100%; max-width: 24rem; margin-inline: auto }
.signed-out { visibility: hidden }
.sign-in-again { width: 26rem; border: 0; background: none; box-shadow: none }
.sign-in-again[open] { display: grid; gap: 1rem }
.sign-in-again > .row { order: -1 }
.sign-in-again::backdrop { background: var(--background) }

.me { flex-wrap: nowrap; justify-content: space-between }
.me > a { display: flex; align-items: center; gap: 0.6rem; min-width: 0; color: inherit; line-height: 1.25; text-decoration: none }
.me > button { flex: none; align-self: start }
.me .wide-only { white-space: normal }
.me small { display: block; color: var(--muted-foreground); text-transform: capitalize }
.settings, .booking { max-width: 34rem }
.choice { display: flex; flex: 1; flex-wrap: wrap; align-items: center; gap: 0.2rem 0.6rem }
.choice > .badge { margin-inline-start: auto }
.multi-select .field-error { flex-basis: 100%; margin: 0 0.3rem 0.15rem }
.needs .status, .wrap .status { white-space: normal }
.status::before { flex: none }
form > p { margin-block: 0 }
#time-zone { width: 100% }
label[for] { margin-bottom: 0.35rem }
.pairs { display: grid; grid-template-columns: 1fr 1fr; gap: 1rem }

/* A filter takes its color from --hue, which follows its wavelength. */
.glass {
  display: inline-block; min-width: 2.1em; padding: 0.15em 0.6em; border-radius: 1em;
  background: oklch(0.52 0.16 var(--hue)); box-shadow: inset 0 1px 0 #fff4; color: white;
  font-weight: 600; line-height: 1.4; text-align: center; print-color-adjust: exact;
}
.glass.faulty { background: none; box-shadow: inset 0 0 0 1px var(--input); color: var(--muted-foreground); text-decoration: line-through }

.band { display: inline-grid; grid-template-columns: minmax(4rem, 10rem) 5rem; align-items: center; gap: 0.5rem; text-align: end; white-space: nowrap }
.passband { position: relative; height: 0.6rem; border-radius: 0.3rem; background: var(--secondary) }
.passband > span { position: absolute; inset-block: 0; min-width: 3px; border-radius: 0.3rem; background: oklch(0.62 0.18 var(--hue)) }

.with-aside { display: grid; gap: 2rem; align-items: start }
.with-aside > * { min-width: 0 }
.with-aside > div { --gap: 2rem; container-type: inline-size }
.with-aside > div > * { --gap: 1rem }
.with-aside section { display: grid; gap: 0.75rem; margin: 0; padding: 0; border: 0 }
@media (width >= 68rem) { .with-aside { grid-template-columns: 1fr 21rem } }

.night > header { margin: 0; align-items: start; justify-content: space-between }
.night h2 a { display: inline-block; color: inherit; text-decoration: none }
.legend { color: var(--muted-foreground); font-size: 0.85em; text-align: center }
.chips { display: inline-flex; flex-wrap: wrap; gap: 0.25rem }
.nights > li { display: grid; grid-template-columns: minmax(10rem, 1fr) auto max-content; align-items: center }
.nights .chips { justify-content: end }
.nights a { color: inherit; font-weight: 600; text-decoration: none }
.nights a:hover, .night h2 a:hover { text-decoration: underline }

.needs, .slots, .chores { margin: 0; padding: 0; list-style: none }
.needs { display: grid; grid-template-columns: repeat(auto-fill, minmax(12rem, 1fr)); gap: 0.75rem 1.5rem }
.needs > li, .slots > li > div { display: flex; flex-wrap: wrap; align-content: center; align-items: center; gap: 0.15rem 0.6rem }
.needs .status { flex: 1 1 6rem }

.slots > li { display: flex; align-items: center; gap: 0.75rem; min-height: 2.6rem; border-top: 1px solid var(--border) }
.slots > li > div { flex: 1; padding-block: 0.3rem }
.slots b { width: 1.25rem; color: var(--muted-foreground); text-align: center }
.slots small { flex: 1 1 5rem; color: var(--muted-foreground) }

.chores { display: grid; gap: 0.6rem }
.chores > li { display: grid; grid-template-columns: auto 1fr auto 1fr auto; align-items: center; gap: 1rem; padding: 0.8rem 1rem }
.chores p { margin: 0 0 0.15rem; line-height: 1.9; font-size: 1.1em; font-weight: 500 }
.chores small, .chores svg { color: var(--muted-foreground) }
.chores .for-night { display: block; color: inherit; font-weight: 500 }
.slot-tag { display: grid; width: 3rem; padding-block: 0.3rem; border-radius: var(--radius); background: var(--secondary); font-size: 1.3em; font-weight: 700; line-height: 1.15; text-align: center }
.slot-tag small { font-size: 0.6em; font-weight: 500 }
@container (width < 32rem) {
  .chores > li { grid-template-columns: auto 1fr 1fr; gap: 0.75rem; align-items: start }
  .nights > li { grid-template-columns: 1fr max-content; align-items: start }
  .nights .chips { order: 1; grid-column: 1 / -1; justify-content: start }
  .chores svg { display: none }
  .chores button { grid-column: 1 / -1 }
}
@container (width < 20rem) {
  .chores > li > div { grid-column: 2 / -1 }
}

/* A name that has changed is long, so it goes below the swap where both don't fit. */
.recorded > li { flex-wrap: wrap; row-gap: 0 }
.recorded > li > div { flex-basis: 16rem }
.recorded > li:has(> button) > div { flex-basis: 11rem }
.recorded > li > button { margin-inline-start: auto }

.undone { color: var(--muted-foreground); text-decoration: line-through }
.undo-note { display: block; color: var(--foreground); font-weight: 500 }

@media print { .shell > header, main button { display: none } }

/* The bar is the night sky, in light and dark. */
@media screen {
  .shell > header { --sidebar: #14162b; --background: #14162b; --accent: #2b2f55; --secondary: #222545; background: #14162b }
}

.moon { width: 1rem; height: 1rem; vertical-align: -0.15em }
.moon circle { fill: #2b3049; stroke: #7b82a3; stroke-width: 1 }
.moon path { fill: #fdf0c4 }

.crew-summary { display: flex; flex-wrap: wrap; gap: 0.25rem 1.5rem; padding: 0; list-style: none }
.crew-summary b { font-weight: 600 }

/* A question about crew days gives each night a line. */
dialog p { white-space: pre-line }

.plan .loaded > .glass { margin-block: 4px; outline: 2px solid var(--warning-mark); outline-offset: 2px }
.plan .loaded > small { display: block; color: var(--muted-foreground); white-space: nowrap }
.plan .astronomer { display: inline-block; width: max-content; max-width: 14rem; vertical-align: middle; white-space: normal }
.plan .astronomer ~ .badge { margin-inline: 0.4rem 0 }
.plan .idle > .glass, .undone > .glass { background: oklch(0.6 0.12 var(--hue) / 0.14); box-shadow: none; color: var(--muted-foreground); font-weight: 400 }

.welcome { display: grid; grid-template-columns: repeat(auto-fit, minmax(min(100%, 26rem), 1fr)); min-height: 100dvh; margin: 0; padding: 0 }
.welcome > div { display: grid; align-content: center; padding: 2rem 1.25rem }
.welcome > .dark { background: radial-gradient(circle at 50% 40%, #2b2f55, #0d0e1d 70%); color: var(--foreground); text-align: center }
.welcome > .dark > svg { max-width: min(22rem, 45vw) }
.welcome h2 { font-size: 1.9rem }
