.contents { display: grid; gap: .5rem }
.chapter { display: flex; flex: 1; gap: .75rem; align-items: center; min-width: 0 }
.name { display: flex; flex: 1; flex-wrap: wrap; gap: 0 .75rem; align-items: baseline; min-width: 0 }
.name a { color: inherit; font: 1.1rem var(--font-heading); text-decoration: none; overflow-wrap: anywhere }
.name a:hover { text-decoration: underline }
.complete { display: grid; gap: .25rem }
.opened { display: grid; margin: 0 0 .5rem; padding: 0; list-style: none }
.opened li { display: flex; gap: .75rem; align-items: center; margin: 0; padding: .55rem .4rem }
.opened li + li { border-top: 1px solid var(--border) }
.opened :global(svg) { flex: none; color: var(--muted-foreground) }
