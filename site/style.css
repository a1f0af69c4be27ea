@import "stet/look";

/* The build works out the page's colors from this one. A screen's own styles are beside it, in src/. */
@palette { color: #4f46e5 }

:root { --radius: 0.6rem }

.lobby { max-width: 28rem; padding-top: 12vh }
.lobby > .brand { display: flex; gap: 0.5rem; align-items: center; justify-content: center; font-size: 1.4rem; font-weight: 650; text-decoration: none }

.sign-in { width: 100%; max-width: 24rem; margin-inline: auto }
.signed-out { visibility: hidden }
.sign-in-again { width: 26rem; border: 0; background: none; box-shadow: none }
.sign-in-again[open] { display: grid; gap: 1rem }
.sign-in-again > .row { order: -1 }
.sign-in-again::backdrop { background: var(--background) }
fieldset[name=code] { display: contents }
