table { width: 100%; table-layout: fixed; border-collapse: collapse; font-size: 0.8rem }
tr { background: none }
th, td { height: auto; padding: 2px; border: 0; background: none; text-align: center }
thead td { width: 24% }
thead th { overflow: hidden; text-overflow: ellipsis; white-space: nowrap }
th[scope=colgroup] { color: var(--foreground) }
th[scope=col] { font-size: 0.72rem; font-weight: 400 }
th[scope=row] { color: var(--foreground); text-align: start; white-space: normal; overflow-wrap: anywhere }

/* A gap sets each device's pair of squares apart. */
tbody td:nth-child(even) { padding-inline-start: 6px }

@media (width < 40rem) {
  table { font-size: 0.7rem }
  th[scope=col] { overflow: visible; padding-inline: 0; font-size: 0.58rem }
}
