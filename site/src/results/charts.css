.interest { --chart-height: 13rem }
svg { position: absolute; inset: 0; width: 100%; height: 100%; overflow: visible }
polyline { fill: none; stroke: var(--primary-text); stroke-width: 2.5; stroke-linejoin: round; vector-effect: non-scaling-stroke }
polyline.earlier { stroke: var(--muted-foreground); stroke-width: 1.5; stroke-dasharray: 4 4 }

.spread, .average, .was { position: absolute; left: 50%; aspect-ratio: 1; border-radius: 50%; translate: -50% 50% }
.spread, .key-spread { background: color-mix(in srgb, var(--primary-text) 17%, transparent) }
.average { width: 11px; box-shadow: 0 0 0 2px var(--card) }
.average, .key-average { background: var(--primary-text) }

/* It's a ring that's wider than a dot, so both show where the rounds agree. */
.was { width: var(--ring) }
.was, .key-was { border: 2px solid var(--muted-foreground); background: var(--card) }
.average.drop { box-shadow: 0 0 0 3px var(--card), 0 0 0 5px var(--primary-text) }
.average span, .quit span, .knew > span { position: absolute; bottom: calc(100% + .15rem); left: 50%; color: var(--foreground); font-weight: 600; line-height: 1.2; translate: -50% }
.average span, .quit span { padding-inline: .15rem; border-radius: 4px; background: color-mix(in srgb, var(--card) 75%, transparent) }
.average.drop span { bottom: calc(100% + .4rem) }

/* An average is printed on the side of its dot that's away from the ring, and clears even a ring
   that's around the dot. So it needs room above a 5 and below a 1. */
.compared { --ring: 19px; --room-above: .25rem; --room-below: 1rem }
.compared .average span { --clear: calc(50% + var(--ring) / 2 + 1px); bottom: var(--clear) }
.compared .average.fell span { top: var(--clear); bottom: auto }

.bar { display: flex; flex-direction: column-reverse; width: min(2.6rem, 76%); min-width: var(--count-width); height: 100%; margin-inline: auto }
.bar b { position: relative; display: grid; place-content: center; min-height: 2px; border-radius: 3px; font-weight: 600; line-height: 1 }
.quitting { --chart-height: 10rem }
.quitting b { container: segment / size; box-shadow: 0 -1px var(--card) inset }
.read-past { background: light-dark(#e4dcd6, #443c38); color: var(--foreground) }
.resting { background: light-dark(#a9cbe8, #2f5878); color: var(--foreground) }
.quit { --quit: light-dark(#b3261e, #f08b84); background: var(--quit) }
.quit span { color: var(--quit) }
.knew { background: light-dark(#ecce8c, #7a5f2a) }
.knew.obvious { background: light-dark(#b97a09, #f0bf5e) }

/* The count of those who gave up is above its segment. Another that doesn't fit is left to the tooltip. */
@container segment (height < 1em) {
  b:not(.quit) > span { display: none }
}

/* If "/100" doesn't fit beside its count, it wraps onto a line that's hidden. */
.knew > span { width: 100cqw; height: 1lh; overflow: hidden; text-align: center }
.out-of { display: inline-block }

/* A long book's columns only have room for the count. */
@container (max-width: 2.4rem) {
  .out-of { display: none }
}

.key-drop { background: var(--primary-text); box-shadow: 0 0 0 2px var(--card) inset; outline: 2px solid var(--primary-text) }
.legend { display: flex; flex-wrap: wrap; gap: .25rem 1.25rem; justify-content: center; margin: .5rem 0 0; padding: 0; color: var(--muted-foreground); font-size: .82rem; list-style: none }
.legend li { display: flex; gap: .4rem; align-items: center; margin: 0 }
.legend i { flex: none; width: .75rem; height: .75rem; border-radius: 3px }
.interest .legend i { border-radius: 50% }
