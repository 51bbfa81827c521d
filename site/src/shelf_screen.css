.shelf {
  display: grid;
  grid-template-columns: repeat(auto-fill, minmax(min(21rem, 100%), 1fr));
  gap: 1rem;
  padding: 0;
  list-style: none;
}

.book-card { position: relative; display: flex; gap: 1.25rem; align-items: center; margin: 0 }
.book-card:hover { border-color: var(--primary) }
progress { width: 100% }
.about { display: grid; gap: .4rem; justify-items: start; flex: 1; min-width: 0 }
h3 { font-size: 1.25rem; overflow-wrap: anywhere }
h3 a { color: inherit; text-decoration: none }

/* The title's link covers the whole card. */
h3 a::after { content: ""; position: absolute; inset: 0 }

.about > * { margin: 0 }
section { padding-top: 0; border: 0 }
