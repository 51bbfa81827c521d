.stats { display: grid; grid-auto-columns: minmax(0, 1fr); grid-auto-flow: column; grid-template-columns: none; gap: .5rem; margin-bottom: 1.25rem; text-align: center }
.stats > div { justify-content: center; padding: 0; border: 0 }
dt { font-size: clamp(.78rem, 3vw, 1rem) }
dd { font-family: var(--font-heading) }
.reasons { justify-content: center }

/* A phone has no room for all six counts in a row. */
@media (max-width: 30rem) {
  .stats:has(> :nth-child(6)) { grid-auto-flow: row; grid-template-columns: repeat(3, minmax(0, 1fr)) }
}
