.contents { display: grid; gap: .5rem }
.chapter { display: flex; flex: 1; gap: .75rem; align-items: center; min-width: 0 }
.name { display: flex; flex: 1; flex-wrap: wrap; gap: 0 .75rem; align-items: baseline; min-width: 0 }
.name a { color: inherit; font: 1.1rem var(--font-heading); text-decoration: none; overflow-wrap: anywhere }
.name a:hover { text-decoration: underline }
.complete { display: grid; gap: .25rem }
