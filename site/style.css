@import "stet/look";
@import "./map.css";

@palette { color: #1f4e8c; gray: cool }

:root { --font-heading: "Iowan Old Style", Charter, Georgia, serif }

.me { display: flex; gap: .5rem; align-items: center; color: inherit; text-decoration: none }
.slim { max-width: 30rem }

/* A map or a table, with a narrower panel beside it. */
.workspace { display: grid; gap: 1.25rem; grid-template-columns: minmax(0, 1fr); align-items: start }
@media (width >= 60rem) { .workspace { grid-template-columns: minmax(0, 1fr) 25rem } }

/* Signing in */
.sign-in { width: 100%; max-width: 24rem; margin-inline: auto }
.signed-out { visibility: hidden }
.sign-in-again { width: 26rem; border: 0; background: none; box-shadow: none }
.sign-in-again[open] { display: grid; gap: 1rem }
.sign-in-again > .row { order: -1 }
.sign-in-again::backdrop { background: var(--background) }
fieldset[name=code] { display: contents }
