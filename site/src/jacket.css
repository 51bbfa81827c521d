.jacket { --cover-size: 1.25rem; display: flex; flex-wrap: wrap; gap: 1.5rem 2rem; align-items: center }
.about { display: grid; flex: 1 1 16rem; gap: .7rem; justify-items: start; min-width: 0; overflow-wrap: anywhere }
.blurb { font: 1.12rem / 1.5 var(--font-heading); white-space: pre-line }
.about > * { margin: 0 }
