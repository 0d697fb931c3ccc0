@import "stet/look";

/* The build works out the page's colors from this one. `stet doc PAGE-PARTS.look` has the other settings, and the classes. */
@palette { color: #5b5bd6; gray: cool }

.sign-in { width: 100%; max-width: 24rem; margin-inline: auto }
.signed-out { visibility: hidden }
.sign-in-again { width: 26rem; border: 0; background: none; box-shadow: none }
.sign-in-again[open] { display: grid; gap: 1rem }
.sign-in-again > .row { order: -1 }
.sign-in-again::backdrop { background: var(--background) }
fieldset[name=code] { display: contents }

.me { flex-wrap: nowrap; justify-content: space-between }
.me > a { display: flex; align-items: center; gap: 0.6rem; min-width: 0; color: inherit; line-height: 1.25; text-decoration: none }
.me small { display: block; color: var(--muted-foreground); text-transform: capitalize }
.settings { max-width: 32rem }
.pairs { display: grid; grid-template-columns: 1fr 1fr; gap: 1rem }

/* A filter takes its color from --hue, which follows its wavelength. */
.glass {
  display: inline-block; min-width: 2.1em; padding: 0.15em 0.6em; border-radius: 1em;
  background: oklch(0.52 0.16 var(--hue)); box-shadow: inset 0 1px 0 #fff4; color: white;
  font-weight: 600; line-height: 1.4; text-align: center; white-space: nowrap; print-color-adjust: exact;
}
.glass.faulty { background: none; box-shadow: inset 0 0 0 1px var(--input); color: var(--muted-foreground); text-decoration: line-through }

.band { display: inline-flex; align-items: center; justify-content: space-between; gap: 0.75rem; width: 15rem; max-width: 100%; white-space: nowrap }
.passband { position: relative; flex: 0 1 9.5rem; height: 0.6rem; border-radius: 0.3rem; background: var(--secondary) }
.passband > span { position: absolute; inset-block: 0; min-width: 3px; border-radius: 0.3rem; background: oklch(0.62 0.18 var(--hue)) }
