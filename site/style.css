@import "stet/look";
@import "./map.css";

@palette { color: #1f4e8c; gray: cool }

:root {
  --font-heading: "Iowan Old Style", Charter, Georgia, serif;
  --caution: #e59a12;
}

.me { display: flex; gap: .5rem; align-items: center; color: inherit; text-decoration: none }
.slim { max-width: 30rem }

/* A map or a table, with a narrower panel beside it. */
.workspace { display: grid; gap: 1.25rem; grid-template-columns: minmax(0, 1fr); align-items: start }
@media (width >= 60rem) { .workspace { grid-template-columns: minmax(0, 1fr) 25rem } }

.cards { display: grid; gap: 1rem; grid-template-columns: repeat(auto-fill, minmax(min(19rem, 100%), 1fr)) }
.cards > a { color: inherit; text-decoration: none; overflow-wrap: anywhere }
.cards > a:hover { border-color: var(--primary) }
.cards > a > :last-child { margin-top: auto }

.confidential {
  display: flex;
  gap: .4rem;
  align-items: center;
  color: var(--muted-foreground);
  font-size: .75rem;
  font-weight: 600;
  letter-spacing: .06em;
  text-transform: uppercase;
}

/* Signing in */
.sign-in { width: 100%; max-width: 24rem; margin-inline: auto }
.signed-out { visibility: hidden }
.sign-in-again { width: 26rem; border: 0; background: none; box-shadow: none }
.sign-in-again[open] { display: grid; gap: 1rem }
.sign-in-again > .row { order: -1 }
.sign-in-again::backdrop { background: var(--background) }
fieldset[name=code] { display: contents }
