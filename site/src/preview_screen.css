select, input { flex: none; width: auto; max-width: 100% }
.square { width: 100%; text-align: center }
.square[aria-current] { font-weight: 700; box-shadow: 0 0 0 2px var(--foreground), inset 0 0 0 2px var(--card) }
