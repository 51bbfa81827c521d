.group { padding-bottom: .25rem }
h2 { font-size: 1.2rem; overflow-wrap: anywhere }
ul { margin: .75rem 0 0; padding: 0; list-style: none }
li { display: flex; flex-wrap: wrap; gap: .5rem .85rem; align-items: start; margin: 0; padding-block: .85rem; border-top: 1px solid var(--border) }
.said { display: grid; flex: 1 1 13rem; gap: .25rem; min-width: 0 }
.marks { display: flex; gap: .35rem; margin-inline-start: auto }
.mark-right[aria-pressed=true] { border-color: var(--twist); background: var(--twist); color: var(--card) }
.mark-wrong[aria-pressed=true] { border-color: var(--muted-foreground); background: var(--muted); color: var(--foreground) }
.marks:has([aria-pressed=true]) [aria-pressed=false] { border-color: transparent; box-shadow: none; color: var(--muted-foreground) }
.said > * { margin: 0 }
