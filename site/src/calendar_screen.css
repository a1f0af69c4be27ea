.filters { display: flex; flex-wrap: wrap; gap: 0.5rem; max-width: 100%; margin-inline-start: auto }
.filters select { flex: auto; width: auto; min-width: 0; max-width: 14rem }
