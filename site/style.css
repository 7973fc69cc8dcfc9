@import "stet/look";
@import "./map.css";

@palette { color: #1f4e8c; gray: cool }

:root {
  --font-heading: "Iowan Old Style", Charter, Georgia, serif;
  --caution: #e59a12;
  --danger-ring: #e5484d;
  --offer: #0f766e;
}

.me { display: flex; gap: .5rem; align-items: center; color: inherit; text-decoration: none }
.tally {
  min-width: 1.2rem;
  padding-inline: .3rem;
  border-radius: 1rem;
  background: var(--primary);
  color: var(--primary-foreground);
  font: 600 .7rem/1.2rem var(--font-sans);
  text-align: center;
}

/* On a phone the links are stacked under their icons, so the tally goes at the icon's corner. */
@media (width < 48rem) {
  a:has(> .tally) { position: relative }
  .tally { position: absolute; top: .1rem; left: calc(50% + .4rem) }
}

blockquote { padding: .1rem 0 .1rem .9rem; border-left: 3px solid var(--border); overflow-wrap: anywhere }
hgroup { min-width: 0; overflow-wrap: anywhere }
.search { width: min(100%, 20rem) }
.slim { max-width: 30rem }

/* A map or a table, with a narrower panel beside it. */
.workspace { display: grid; gap: 1.25rem; grid-template-columns: minmax(0, 1fr); align-items: start }
@media (width >= 60rem) { .workspace { grid-template-columns: minmax(0, 1fr) 25rem } }
@media (width < 60rem) { .panel-first > :last-child { order: -1 } }

.hero { display: grid; gap: 2rem; align-items: center; padding-block: 1rem }
@media (width >= 50rem) { .hero { grid-template-columns: minmax(0, 1fr) minmax(0, 1fr) } }
.hero h1 { font-size: clamp(2rem, 4.4vw, 3.1rem); line-height: 1.08; letter-spacing: -.02em }
.hero figure { min-width: 0; margin: 0; --widest-tile: 5.25rem }
.hero figcaption { margin-top: .5rem; text-align: center }
.lead { max-width: 32rem; color: var(--muted-foreground); font-size: 1.15rem }
.reasons { margin-top: 1rem }
.reasons > div { display: grid; gap: .4rem; align-content: start }
.reasons > div > * { margin: 0 }
.reasons svg { width: 1.5rem; height: 1.5rem; color: var(--primary-text) }
.reasons p { color: var(--muted-foreground) }

.sheet :is(th, td) { padding-inline: .75rem }
.sheet td + td { border-left: 1px solid var(--border) }
.sheet.hides-grid-news .grid-news { display: none }
.sheet .notice:empty { position: absolute }
.sheet > button { height: auto; min-height: 2rem; white-space: normal; overflow-wrap: anywhere }
.breakdown th, .breakdown th * { white-space: normal }
.more-columns { flex-wrap: nowrap; --gap: .4rem }
.more-ahead:not(:focus-visible) { mask-image: linear-gradient(to left, #0003, #000 2.5rem) }
.locked { float: left; color: var(--muted-foreground) }
.wrong { float: left; margin-left: .4rem }
/* A phone shows each row as a card, in which the area needs a line to itself. */
td:has(> .with-map) { grid-column: 1 / -1; flex-basis: 100% }
.total { font-size: 1.1rem }
.big-number { font: 600 2.75rem/1.1 var(--font-heading); letter-spacing: -.02em }

.cards { display: grid; gap: 1rem; grid-template-columns: repeat(auto-fill, minmax(min(19rem, 100%), 1fr)) }
.cards > a { color: inherit; text-decoration: none; overflow-wrap: anywhere }
.cards > a:hover { border-color: var(--primary) }
.cards > a > :last-child { margin-top: auto }

.eyebrow, .confidential {
  display: flex;
  gap: .4rem;
  align-items: center;
  color: var(--muted-foreground);
  font-size: .75rem;
  font-weight: 600;
  letter-spacing: .06em;
  text-transform: uppercase;
}

.history { display: grid; margin: 0; padding: 0; list-style: none }
.history p { margin: 0 }
.history li { position: relative; margin: 0; padding: 0 0 .9rem 1.4rem }
.history li:last-child { padding-bottom: 0 }
.history li::before { content: ""; position: absolute; top: .4rem; left: 0; width: .6rem; height: .6rem; border-radius: 50%; background: var(--primary) }
.history li:not(:last-child)::after { content: ""; position: absolute; inset: 1.2rem auto -.2rem .27rem; width: 1px; background: var(--border) }

/* Releasing several requests at once */
.tick-bar { position: sticky; top: 3.25rem; z-index: 3; padding-block: .5rem; background: var(--background) }
.tick-bar ~ * :is(a, input) { scroll-margin-top: 7.5rem }
/* The row's link covers the row, so the box has to lie over that. */
.tick { position: relative; z-index: 1; display: flex; flex-wrap: nowrap; gap: .5rem; align-items: center; margin: -.5rem; padding: .5rem }
.confirm-batch { width: 36rem }
.previews li > div, #batch-report li > div { min-width: 0; overflow-wrap: anywhere }
.previews .number { white-space: nowrap }
.previews .will-block { margin-top: .4rem; padding: .35rem .6rem }
#batch-report:empty { display: none }

/* What the checks found */
.decision .big-number { margin-right: auto; font-size: 2.1rem }
.wrong-figures { display: block; white-space: normal }
.check { display: grid; grid-template-columns: auto 1fr; gap: .6rem }
.check > svg { width: 1.2rem; height: 1.2rem; margin-top: .1rem }
.check.passed > svg { color: var(--success) }
.check.caution > svg { color: var(--caution) }
.check.failed > svg { color: var(--danger-ring) }
.sum { display: grid; grid-template-columns: 1fr auto; gap: 0; margin: .5rem 0 0; padding: .5rem .75rem; border-radius: var(--radius); background: var(--muted); font-variant-numeric: tabular-nums }
.sum > * { margin: 0; padding-block: .1rem; color: inherit; font-weight: 400 }
.sum dd { text-align: right; overflow-wrap: anywhere }
/* A sum can have a hundred releases, with multiples of twenty digits. */
.sum { max-height: 20rem; overflow-y: auto }
.sum dt { padding-right: .75rem; white-space: nowrap }
.sum dt small { display: block; white-space: normal; overflow-wrap: anywhere }
.sum > :nth-last-child(-n + 2) { border-top: 1px solid var(--foreground); font-weight: 700; position: sticky; bottom: -.5rem; background: inherit }
.public-gaps .cards { max-height: 24rem; overflow-y: auto }
.suggestion { display: flex; justify-content: start; width: 100%; gap: .75rem; align-items: center; padding: .6rem .75rem; border: 1px solid var(--border); border-radius: var(--radius); text-align: start }
.suggestion:hover { border-color: var(--offer) }
.suggestion > span { display: grid; gap: .25rem }

/* Signing in */
.sign-in { width: 100%; max-width: 24rem; margin-inline: auto }
.signed-out { visibility: hidden }
.sign-in-again { width: 26rem; border: 0; background: none; box-shadow: none }
.sign-in-again[open] { display: grid; gap: 1rem }
.sign-in-again > .row { order: -1 }
.sign-in-again::backdrop { background: var(--background) }
fieldset[name=code] { display: contents }
