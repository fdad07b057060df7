@import "stet/look";

@palette { color: #14507a; gray: cool }

:root { --radius: 6px; --navy: #0e2a40 }

.top-bar { --background: var(--navy); --secondary: #22465f; --accent: #22465f; background: var(--background) }
main > .stats { margin-bottom: 2rem }
main > .alert { max-width: none }

.refusal p { margin-inline: auto }
.refusal { padding: 4rem 1rem; text-align: center }
.row-buttons { display: inline-flex }
.small-form { max-width: 26rem }
.field-pair { display: grid; grid-template-columns: repeat(auto-fit, minmax(11rem, 1fr)); gap: 1rem }
.two-lines { display: inline-grid }
.two-lines small { color: var(--muted-foreground) }
.part-tabs { margin-top: 2.5rem }
.part-tabs [role=tablist] { flex-wrap: wrap; row-gap: 0 }
.choices { display: flex; flex-flow: row wrap; gap: 0.5rem 1.25rem }

.sign-in { width: 100%; max-width: 24rem; margin-inline: auto }
.signed-out { visibility: hidden }
.sign-in-again { width: 26rem; border: 0; background: none; box-shadow: none }
.sign-in-again[open] { display: grid; gap: 1rem }
.sign-in-again > .row { order: -1 }
.sign-in-again::backdrop { background: var(--background) }
fieldset[name=code] { display: contents }

/* Each verdict has the same color in every drawing and figure. */
.prevented { --verdict-color: light-dark(#1f9470, #3fc398) }
.not_prevented { --verdict-color: light-dark(#d43d35, #f4736a) }
.reached { --verdict-color: light-dark(#4f86b5, #6ba3d2) }
.unknown { --verdict-color: light-dark(#9aa3ad, #78828d) }
.cost { --verdict-color: var(--warning-mark) }

:root {
  --thrown-away-hatch: repeating-linear-gradient(
    135deg,
    var(--warning-mark) 0 2px,
    color-mix(in srgb, var(--warning-mark) 25%, transparent) 2px 5px
  );
}
