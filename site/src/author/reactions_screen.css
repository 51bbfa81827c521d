aside { order: -1 }
.reminder { --gap: .5rem; border-color: transparent; background: var(--twist-wash) }
.reminder h2 { font-size: 1.1rem }
.reminder .muted { font-size: .88rem }
.summary { font: 1.1rem / 1.45 var(--font-heading); white-space: pre-line; overflow-wrap: anywhere }
.filters { display: grid; grid-template-columns: repeat(2, minmax(0, 1fr)); gap: .75rem }

@media (min-width: 56rem) {
  aside { order: 0; position: sticky; top: 5rem }
  .filters { grid-template-columns: minmax(0, 1fr) }
}

/* These tabs are under the book's own, so they're drawn as pills. */
.stack :global([role=tablist]) { gap: .35rem; border: 0; box-shadow: none }
.stack :global([role=tab]) { padding: .3rem .9rem; border: 0; border-radius: 2rem; box-shadow: none }
.stack :global([role=tab][aria-selected=true]) { background: var(--foreground); color: var(--background) }
