.prose { font: 1.25rem / 1.7 var(--font-heading); overflow-wrap: break-word }
p { max-width: none; margin: 0; line-height: inherit }
p + p { text-indent: 1.5em }
p:first-child::first-line { font-variant: small-caps; letter-spacing: .03em }
hr { height: auto; margin-block: 1.2em; border: 0; color: var(--primary-text); text-align: center }
hr::after { content: "❦" }
