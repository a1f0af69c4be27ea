@import "stet/look";

/* The build works out the page's colors from this one. A screen's own styles are beside it, in src/. */
@palette { color: #4f46e5 }

:root { --radius: 0.6rem }

.entrance { max-width: 28rem; margin-inline: auto; padding: 8vh 1rem 2rem }
.entrance > .brand { display: flex; gap: 0.5rem; align-items: center; justify-content: center; font-size: 1.4rem; font-weight: 650; text-decoration: none }

.sign-in { width: 100% }
.signed-out { visibility: hidden }
.sign-in-again { width: 26rem; border: 0; background: none; box-shadow: none }
.sign-in-again[open] { display: grid; gap: 1rem }
.sign-in-again > .row { order: -1 }
.sign-in-again::backdrop { background: var(--background) }
fieldset[name=code] { display: contents }

/* A campaign's name, after its color. */
.named { display: inline-flex; gap: 0.5rem; align-items: baseline; font-weight: 550 }

/* What fits is green and what's oversold is red, both in words and on the audience grid. */
.phrases { display: grid; gap: 0.5rem; margin: 0; padding-inline-start: 1.25rem }
.phrases small { display: block; color: var(--muted-foreground) }
.phrases:is(.offered, .free) > li::marker { content: "✓  "; color: var(--success) }
.phrases:is(.refused, .gaps) > li::marker { content: "✕  "; color: var(--destructive) }
.square { display: block; border-radius: 0.3rem; background: var(--muted); color: var(--muted-foreground); line-height: 1.9rem; font-variant-numeric: tabular-nums; white-space: nowrap }
.square.offered { background: var(--success-soft); color: var(--success) }
.square.refused { background: var(--destructive-soft); color: var(--destructive); font-weight: 650; box-shadow: inset 0 0 0 1px currentColor }

/* How fully a day or a kind of visitor is booked, from not at all to sold out. */
:root .heat-0 { background: var(--muted); color: var(--muted-foreground) }
:root .heat-1 { background: light-dark(#e6e9ff, #24264d); color: var(--foreground) }
:root .heat-2 { background: light-dark(#c9cffd, #343679); color: var(--foreground) }
:root .heat-3 { background: light-dark(#a3abf8, #4b4bb5); color: var(--foreground) }
:root .heat-4 { background: light-dark(#3730a3, #c3c8ff); color: var(--background) }
