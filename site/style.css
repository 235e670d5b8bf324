@import "stet/look";

/* Indigo is a wafer's oxide film. Amber, the light of a lithography bay, marks whatever tips a result. */
@palette { color: #4338ca; gray: cool }

:root {
  --tip: light-dark(#fde68a, #6b4e0b);
  word-break: keep-all; /* Korean wraps between words, as English does. */
  overflow-wrap: break-word;
}

mark { padding-inline: 0.2em; border-radius: 0.2em; background: var(--tip); color: inherit }
.lead { max-width: 44rem; font-size: 1.125rem; color: var(--muted-foreground) }
.columns.top { align-items: start }

.who { display: flex; align-items: center; gap: 0.5rem; color: inherit; text-decoration: none }
.who strong, .who small { display: block; max-width: 14rem; overflow: hidden; line-height: 1.25; text-overflow: ellipsis; white-space: nowrap }
.who small { color: var(--muted-foreground) }

.form-dialog { width: 28rem }
.form-dialog > h2 { margin-block-end: 1rem }

.welcome { display: grid; grid-template-columns: repeat(auto-fit, minmax(min(100%, 22rem), 1fr)); gap: 3rem; place-content: center; align-items: center; max-width: 62rem; min-height: 100dvh; margin-inline: auto; padding: 1.5rem }
.welcome h1 { font-size: clamp(2rem, 5vw, 2.75rem); line-height: 1.15 }
.emblem { width: 3rem; height: 3rem; color: var(--primary-text) }

.sign-in { width: 100%; max-width: 24rem; margin-inline: auto }
.signed-out { visibility: hidden }
.sign-in-again { width: 26rem; border: 0; background: none; box-shadow: none }
.sign-in-again[open] { display: grid; gap: 1rem }
.sign-in-again > .row { order: -1 }
.sign-in-again::backdrop { background: var(--background) }
