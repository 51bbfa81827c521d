.panel h2 { margin-block: .15rem .2rem; font-size: 1.55rem }
.detail { max-width: none }
dd { font-family: var(--font-heading) }
