.chart { --top: calc(1.6rem + var(--room-above, 0px)); --bottom: calc(2.9rem + var(--room-below, 0px)); position: relative; display: flex; gap: .6rem; color: var(--muted-foreground); font-size: .8rem }

/* Each column has room for a count of all the readers, in bold. */
.chart { --count-width: calc(var(--digits) * 1.2ch) }
.scale, .backdrop { display: flex; flex-direction: column; justify-content: space-between }

/* It has the height of the values, and not of the scroller, which a scroll bar adds to. */
.scale { flex: none; min-width: 3.6rem; height: var(--chart-height, 8rem); margin-top: var(--top); text-align: end }
.scale span { height: 0; line-height: 0; white-space: nowrap }
.scroller { flex: 1; min-width: 0; overflow-x: auto }
.plot { position: relative; display: grid; grid-auto-columns: minmax(max(1.45rem, var(--count-width) + .25rem), 1fr); grid-auto-flow: column; width: max-content; min-width: 100% }
.backdrop { position: absolute; inset: var(--top) 0 var(--bottom) }
.backdrop i { border-top: 1px solid var(--border) }

/* A chart that goes on past the edge has a shadow there, and a line below that says so. */
.goes-on::after { content: ""; position: absolute; inset: 0 0 0 auto; width: 1.1rem; background: linear-gradient(to left, color-mix(in srgb, var(--foreground) 28%, transparent), transparent); pointer-events: none }
.more { display: flex; gap: .3rem; align-items: center; justify-content: end; max-width: none; margin: .25rem 0 0; color: var(--primary-text); font-size: .85rem; font-weight: 600 }
.more.at-end { visibility: hidden }

a { position: relative; padding-top: var(--top); border-radius: 6px; color: inherit; text-decoration: none; outline-offset: -2px }
a:hover { background: color-mix(in srgb, var(--foreground) 5%, transparent) }
a.reveals { background: var(--twist-wash) }
.values { position: relative; container-type: inline-size; height: var(--chart-height, 8rem) }
.tick { --offset: calc(.75rem + var(--room-below, 0px)); display: block; height: calc(var(--bottom) - var(--offset)); margin-top: var(--offset); text-align: center }
.flag { position: absolute; bottom: .1rem; left: 50%; font-size: .65rem; translate: -50% }
.reveals .tick, .flag { color: var(--twist); font-weight: 700 }

@media (max-width: 30rem) {
  .chart { gap: .3rem; font-size: .7rem }
  .scale { min-width: 2.8rem }
}
