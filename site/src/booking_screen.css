.planner { display: grid; grid-template-columns: 23rem minmax(0, 1fr); gap: 1.25rem; align-items: start }
.dates { display: grid; grid-template-columns: repeat(2, minmax(0, 1fr)); gap: 0.75rem }
.share { display: grid; grid-template-columns: minmax(0, 1fr) 5rem; gap: 0.25rem 0.75rem; align-items: center }
.share > label { grid-column: 1 / -1 }
#answer { border-radius: var(--radius) }

@media (width < 56rem) {
  .planner { grid-template-columns: minmax(0, 1fr) }
}
