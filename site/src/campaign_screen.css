.stats dd { font-size: clamp(1.15rem, 2.5vw, 1.6rem) }
hgroup p { display: flex; gap: 0.5rem; align-items: center }
