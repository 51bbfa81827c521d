.page { display: grid; grid-template-columns: minmax(0, 1fr); gap: 1rem; width: 100%; max-width: 41rem; margin-inline: auto }
.back { color: var(--muted-foreground); text-decoration: none }
article { padding-block: 1.5rem 2.5rem }
.chapter-head { display: grid; gap: .5rem; justify-items: center; margin-bottom: 2.25rem; text-align: center }
h1 { font-size: 2.4rem; font-weight: 400; overflow-wrap: anywhere }
.sealed h2 { font-size: 1.1rem }
.onward { display: grid; justify-items: center }
.onward:empty { position: absolute }
.chapter-head > *, .page > * { margin: 0 }
