.round-bar { --gap: .35rem }
nav { display: flex; flex-wrap: wrap; gap: .35rem }
nav a { padding: .2rem .75rem; border: 1px solid var(--border); border-radius: 2rem; color: var(--muted-foreground); font-size: .88rem; font-weight: 500; text-decoration: none }
nav a:hover { color: var(--foreground) }
nav a[aria-current] { border-color: var(--primary); background: var(--primary); color: var(--primary-foreground) }
