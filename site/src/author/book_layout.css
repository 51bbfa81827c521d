.book-header { display: grid; gap: .5rem; margin-bottom: 1.5rem }
.book-header > * { margin: 0 }
h1 { overflow-wrap: anywhere }
nav { display: flex; gap: clamp(.8rem, 3vw, 1.75rem); overflow-x: auto; box-shadow: inset 0 -1px var(--border) }

nav a {
  display: flex;
  gap: .4rem;
  align-items: center;
  padding-block: .6rem;
  border-bottom: 2px solid transparent;
  color: var(--muted-foreground);
  font-weight: 500;
  text-decoration: none;
  outline-offset: -2px;
}

nav a:hover { color: var(--foreground) }
nav a[aria-current] { border-color: var(--primary); color: var(--foreground) }
