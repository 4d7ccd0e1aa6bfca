@import "stet/look";

@palette { color: #1f5a96; gray: cool }

:root {
  --radius: 6px;
  --font-code: ui-monospace, "SF Mono", Menlo, Consolas, "DejaVu Sans Mono", monospace;
}

.part-number {
  font-family: var(--font-code);
  font-size: 0.94em;
  font-weight: 600;
  white-space: nowrap;
}

.wide-dialog { width: 44rem }
.short-form { max-width: 28rem }

.sign-in { width: 100%; max-width: 24rem; margin-inline: auto }
.signed-out { visibility: hidden }
.sign-in-again { width: 26rem; border: 0; background: none; box-shadow: none }
.sign-in-again[open] { display: grid; gap: 1rem }
.sign-in-again > .row { order: -1 }
.sign-in-again::backdrop { background: var(--background) }
fieldset[name=code] { display: contents }

a.part-number { color: var(--primary-text); text-decoration: none }
a.part-number:hover { text-decoration: underline }
h1 .part-number { white-space: normal; overflow-wrap: anywhere }
.part-links { display: inline-flex; flex-wrap: wrap; gap: 0 0.9rem }
.badges { display: inline-flex; flex-wrap: wrap; gap: 0.4rem }

.amount-fields { display: grid; grid-template-columns: 5.5rem auto minmax(0, 1fr) auto; gap: 0.5rem; align-items: start }
.amount-fields > span { padding-top: 0.4rem; color: var(--muted-foreground) }
.amount-fields input, .part-field input { width: 100% }
.suggestion { display: flex; flex-wrap: wrap; gap: 0 0.6rem; align-items: baseline }
.field-and-buttons { display: flex; gap: 0.5rem; align-items: start }
.field-and-buttons > :first-child { flex: 1; min-width: 0 }

.two-lines { display: grid; justify-items: start }
.two-lines small { color: var(--muted-foreground) }
.pieces { white-space: nowrap }
.inline-field { display: flex; gap: 0.6rem; align-items: center; white-space: nowrap }
.inline-field input { width: 7rem; text-align: end }
.is-stale { visibility: hidden }
.map-and-steps { display: flex; flex-wrap: wrap; gap: 0.75rem 2.5rem; align-items: center }
.map-and-steps > ol { flex: 1 1 24rem }
.outlined { background: var(--card); box-shadow: inset 0 0 0 1px var(--input) }
.list-name { min-width: 0; overflow-wrap: anywhere }

@media print {
  .screen-only { display: none !important }
}
