.scroller { container-type: inline-size; overflow-x: auto }
table { width: 100%; min-width: 62rem; table-layout: fixed; border-collapse: collapse }
tr { background: none }
th, td { height: auto; padding: 1px; border: 0; background: none }
small { color: var(--muted-foreground); font-weight: 400 }

thead th { color: var(--foreground); text-align: center }
thead small { display: block; font-size: 0.62rem }
thead b { display: block; border-radius: 1rem; line-height: 1.5rem }
.weekend b { color: var(--muted-foreground); font-weight: 400 }
[aria-current] b { background: var(--primary); color: var(--primary-foreground) }

/* The names and headings stay in view while a narrow screen scrolls through the days. */
.label, .heading > span { position: sticky; inset-inline-start: 0 }
.label { width: 12.5rem; padding: 0.25rem 0.5rem 0.25rem 0; background: var(--background); color: var(--foreground); font-size: 0.85rem; white-space: normal; overflow-wrap: anywhere }
.label a { color: inherit; font-weight: 600; text-decoration: none }
.label small { display: block }
.heading { padding-block: 0.75rem 0.5rem; color: var(--foreground); font-size: 0.95rem; font-weight: 650 }

.square { height: 1.9rem; font-size: 0.68rem; text-align: center; text-decoration: none }
.square:hover { box-shadow: inset 0 0 0 2px var(--foreground) }

.campaigns .heading { padding-top: 1.75rem }
.campaigns tr { height: 3rem; border-bottom: 1px solid var(--border) }
.bar { display: flex; gap: 0.5rem; justify-content: center; border-radius: 0.4rem; color: white; font-size: 0.7rem; line-height: 1.9rem; text-decoration: none; white-space: nowrap }
.bar:has(span) { justify-content: start; padding-inline: 0.6rem; font-size: 0.8rem }
.bar:has(span) b { flex: none }
.bar:hover { filter: brightness(1.15) }
.bar span { overflow: hidden; text-overflow: ellipsis }

/* One day is too narrow for "100%", so there the sign goes under the number. */
.bar.one-day { align-items: center; height: 1.9rem; padding-inline: 2px; font-size: 0.62rem; line-height: 1.1; text-align: center; white-space: normal }

/* A day's block is solid if all of the audience is reached, striped for some, and hollow for none. */
.during:has(.daily-reach) { padding-block: 0.35rem }
.daily-reach { display: grid; grid-auto-columns: minmax(0, 1fr); grid-auto-flow: column; gap: 2px; margin-top: 2px }
i { height: 0.9rem; border: 1px solid; border-radius: 0.2rem; forced-color-adjust: none; print-color-adjust: exact }
.daily-reach i { color: color-mix(in srgb, currentColor 75%, var(--foreground)) }
.reach-everyone { background: currentColor }
.reach-part { background: repeating-linear-gradient(135deg, currentColor 0 2px, transparent 2px 5px) }
.reach-nobody { border-style: dashed }
.legend { gap: 0.25rem 1.25rem }
.legend small { display: flex; gap: 0.4rem; align-items: center }
.legend i { width: 1.5rem }

/* Once the days scroll, a bar may be out of sight, so its label has its share and dates. */
.label .terms { display: none }
@container (width < 62rem) {
  .label .terms { display: block; color: var(--foreground); font-size: 0.7rem }
}

@media (width < 40rem) {
  .label { width: 7.5rem; font-size: 0.75rem }
  .heading > span { display: inline-grid }
}
