.part { gap: 0.75rem; padding-top: 1rem; border-top: 1px solid var(--border) }
.rivals { display: grid; gap: 0.3rem; margin: 0; padding: 0.6rem 0.8rem; border-radius: var(--radius); background: var(--muted); list-style: none }
.rivals li { display: flex; flex-wrap: wrap; gap: 0 0.75rem; align-items: baseline; justify-content: space-between }
