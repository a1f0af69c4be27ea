.columns { align-items: stretch }
.card { align-content: start }
.list strong { min-width: 3rem; font-size: 1.1rem; font-variant-numeric: tabular-nums; text-align: end }

/* Stripes stand for the share that nobody has booked. */
.mix-bar, .default-banner { background: repeating-linear-gradient(135deg, var(--muted) 0 6px, var(--accent) 6px 12px) }
.mix-bar { width: 100%; height: 1.75rem; overflow: hidden; border-radius: 0.4rem }
.mix-bar rect { stroke: var(--card); stroke-width: 2px; vector-effect: non-scaling-stroke }

.stage { display: grid; place-items: center; padding: 1.5rem; border-radius: 1rem; background: var(--secondary) }
.homepage { display: grid; gap: 0.75rem; width: 100%; padding: 0.9rem; border: 5px solid var(--input); border-radius: 0.8rem; background: var(--background) }
.homepage.on-tablet { max-width: 22rem; border-radius: 1.25rem }
.homepage.on-phone { max-width: 14rem; border-radius: 1.75rem }
.homepage i { display: block; border-radius: 0.3rem; background: var(--accent) }
.masthead { display: flex; gap: 0.5rem; align-items: center }
.masthead i { width: 10%; height: 0.4rem }
.masthead i:first-child { width: 22%; height: 0.9rem; margin-inline-end: auto }
.default-banner { display: grid; place-items: center; min-height: 7.5rem; border-radius: var(--radius); font-weight: 600 }
.tiles { display: flex; gap: 0.6rem; height: 5rem }
.tiles i { flex: 1 }
.on-phone .tiles { flex-direction: column; height: 7rem }
.on-phone :global(.banner-art) { padding: 1rem; font-size: 1rem }
