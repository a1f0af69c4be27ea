.colors { display: flex; flex-wrap: wrap; gap: 0.6rem; padding-inline: 4px }
.colors input { appearance: none; width: 1.5rem; height: 1.5rem; margin: 0; border: 0; border-radius: 50%; background: currentColor; cursor: pointer }
.colors input:checked { box-shadow: 0 0 0 2px var(--card), 0 0 0 4px currentColor }
