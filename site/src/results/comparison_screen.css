.picker { display: flex; gap: .6rem; align-items: center; white-space: nowrap }
.picker select { width: auto }
.totals { --gap: .6rem; align-content: start }
dl { display: flex; flex-wrap: wrap; gap: .5rem 2rem; margin: 0 }
dt { color: var(--muted-foreground); font-size: .88rem; font-weight: 400 }
dd { margin: 0; font: 600 1.6rem var(--font-heading) }
