.rating { display: inline-flex; gap: .4rem; align-items: center; font-size: .9rem; white-space: nowrap }
.guess { margin: 0; padding: 0; border: 0; color: inherit; font: italic 1.12rem / 1.45 var(--font-heading) }
.comment { color: var(--muted-foreground); font-size: .92rem }
.guess, .comment { white-space: pre-line; overflow-wrap: anywhere }
