.panel h2 { margin-block: .15rem .2rem; font-size: 1.6rem; overflow-wrap: anywhere }
.detail { max-width: none; margin: 0 }
