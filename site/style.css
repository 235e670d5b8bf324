@import "stet/look";

/* Indigo is a wafer's oxide film. Amber, the light of a lithography bay, marks whatever tips a result. */
@palette { color: #4338ca; gray: cool }

:root {
  --tip: light-dark(#fde68a, #6b4e0b);
  word-break: keep-all; /* Korean wraps between words, as English does. */
  overflow-wrap: break-word;
}

/* Wherever people's own words go. Without this, a long one widens the grid or the row that it's in. */
h1, h2, h3, p, .name, .legend, .toast-list, .turnout li > div { overflow-wrap: anywhere }

mark { padding-inline: 0.2em; border-radius: 0.2em; background: var(--tip); color: inherit }
.lead { max-width: 44rem; font-size: 1.125rem; color: var(--muted-foreground) }
.columns.top { align-items: start }

.who { display: flex; align-items: center; gap: 0.5rem; color: inherit; text-decoration: none }
.who strong, .who small { display: block; max-width: 14rem; overflow: hidden; line-height: 1.25; text-overflow: ellipsis; white-space: nowrap }
.who small { color: var(--muted-foreground) }

.form-dialog { width: 28rem }
.form-dialog > h2 { margin-block-end: 1rem }

.letter { display: inline-grid; flex: none; place-items: center; width: 1.75em; height: 1.75em; border-radius: 50%; background: var(--selected); color: var(--primary-text); font-weight: 700 }
h1 .badge { letter-spacing: normal; vertical-align: middle }

.candidates { display: grid; gap: 0.75rem; margin: 0; padding: 0; list-style: none }
.candidates > li { display: flex; flex-wrap: wrap; align-items: start; gap: 0.75rem 1rem; margin: 0; padding: 1rem; border: 1px solid var(--border); border-radius: var(--radius); background: var(--card) }
.candidates .about { display: grid; flex: 1 1 13rem; gap: 0.25rem; min-width: 0 }
.candidates .about p { white-space: pre-line }
.candidates .about :is(p, small) { color: var(--muted-foreground) }

.first-steps { max-width: 40rem }
.first-steps .done .letter { background: var(--success-soft); color: var(--success) }
.coming-up { display: flex; flex-wrap: wrap; justify-content: space-between; gap: 0.25rem 1rem; max-width: none; padding: 0.75rem 1rem; border-radius: var(--radius); background: var(--muted) }

.with-aside { display: grid; grid-template-columns: minmax(0, 1fr); gap: 2rem; align-items: start }
.alert + .with-aside { margin-block-start: 2rem }
@media (width >= 60rem) { .with-aside { grid-template-columns: minmax(0, 1fr) 17rem } }
.turnout progress { width: 100% }
.placement { margin: 0; font-size: 0.8125rem; color: var(--muted-foreground) }

.amount { display: grid; flex: 0 1 12rem; gap: 0.375rem; margin-inline-start: auto }
@media (width < 36rem) { .amount { flex-basis: 100% } }
@media (pointer: coarse) { .amount [type=range] { display: none } } /* It ignores a finger. */
.amount .input input { min-width: 0; font-weight: 600; font-variant-numeric: tabular-nums; text-align: end }
.bid-bar { display: flex; flex-wrap: wrap; align-items: center; gap: 0.75rem 1rem; padding: 1rem; border-radius: var(--radius); background: var(--muted) }
.bid-bar > div { display: grid; flex: 1 1 16rem; gap: 0.25rem }
.bid-bar p { margin: 0 }
.bid-bar small { color: var(--muted-foreground) }

.credit-level { display: inline-flex; align-items: center; gap: 1rem }
.credit-level progress { width: 14rem }
.credit-level strong { min-width: 3rem }

.sandbox { --column-width: 26rem; --gap: 2.5rem }
.sandbox td input { width: 100%; padding-inline: 0.375rem; text-align: end }

.pair { display: grid; grid-template-columns: 1fr 1fr; gap: 0.75rem }
.plan-form { max-width: 48rem }
.term-field { max-width: 14rem }
.candidate-fields { display: grid; flex: 1; grid-template-columns: 2fr 1fr auto; gap: 0.75rem; align-items: start; padding-block: 0.5rem }
.candidate-fields > label { grid-column: 1 / -1 }
@media (width < 36rem) {
  .candidate-fields { grid-template-columns: 1fr auto }
  .candidate-fields > :first-child { grid-column: 1 / -1 }
}

.welcome { display: grid; grid-template-columns: repeat(auto-fit, minmax(min(100%, 22rem), 1fr)); gap: 3rem; place-content: center; align-items: center; max-width: 62rem; min-height: 100dvh; margin-inline: auto; padding: 1.5rem }
.welcome h1 { font-size: clamp(2rem, 5vw, 2.75rem); line-height: 1.15 }
.emblem { width: 3rem; height: 3rem; color: var(--primary-text) }

.sign-in { width: 100%; max-width: 24rem; margin-inline: auto }
.signed-out { visibility: hidden }
.sign-in-again { width: 26rem; border: 0; background: none; box-shadow: none }
.sign-in-again[open] { display: grid; gap: 1rem }
.sign-in-again > .row { order: -1 }
.sign-in-again::backdrop { background: var(--background) }
