.journal { display: grid; gap: 1.25rem; width: 100%; max-width: 44rem; margin-inline: auto }
h2 { margin-top: 1rem }
.entries { margin: 0 0 0 .4rem; padding: 0; list-style: none }

/* The entries hang on a line, like beads. */
li { position: relative; display: grid; gap: .3rem; margin: 0; padding: 0 0 1.5rem 1.5rem }
li:not(:last-child)::before { content: ""; position: absolute; inset: .8rem auto -.8rem -1px; width: 2px; background: var(--border) }
li::after { content: ""; position: absolute; inset: .45rem auto auto -.35rem; width: .7rem; height: .7rem; border-radius: 50%; background: var(--primary) }
li.locked::after { background: var(--input) }
a { color: inherit; font-weight: 600; text-decoration: none }
a:hover { text-decoration: underline }
li > * { margin: 0 }
