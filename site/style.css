@import "stet/look";

@palette { color: #a32a55; gray: warm }

:root {
  --font-heading: "Iowan Old Style", "Palatino Linotype", Palatino, Georgia, "Liberation Serif", serif;
  --font-size: 15px;
  --radius: 10px;
  --twist: light-dark(#8a5a00, #f0bf5e);
  --twist-wash: color-mix(in srgb, #e8a820 16%, transparent);
  --paper: light-dark(#fbf7f2, #171311);
}

body { background: var(--paper) }
h1 { font-size: 2.1rem; letter-spacing: -.01em }
h2, h3 { font-family: var(--font-heading) }
h2 { font-size: 1.4rem }
h3 { font-size: 1.2rem }
form > footer { margin-top: 0; padding-top: 0; border: 0 }
.brand { display: flex; gap: .5rem; align-items: center; color: inherit; font: 600 1.2rem var(--font-heading); text-decoration: none }
.welcome .brand svg { color: var(--primary-text) }
.account { text-decoration: none }
.short-form { max-width: 40rem }
.with-icon > svg { flex: none }
.eyebrow { color: var(--muted-foreground); font-size: .78rem; font-weight: 600; letter-spacing: .05em; text-transform: uppercase }
.with-icon { display: flex; gap: .5rem; align-items: center }
.with-aside { display: grid; grid-template-columns: minmax(0, 1fr); gap: 1.25rem; align-items: start }
.twist-icon { color: var(--twist) }
.badge.twist { background: var(--twist-wash); color: var(--twist) }
.editor { max-width: 50rem }
.manuscript { min-height: 22rem; max-height: 60vh; font: 1.1rem / 1.6 var(--font-heading) }
.dead-end { justify-items: center; padding-top: 20vh; text-align: center }
.dead-end h1 { font-size: 1.6rem }

@media (min-width: 56rem) {
  .with-aside { grid-template-columns: minmax(0, 1fr) 21rem }
}

@media (max-width: 30rem) {
  h1 { font-size: 1.7rem }
  .shell .brand span { display: none }
}

/* A rating, which is deeper in color the higher it is. */
.score { display: inline-grid; place-items: center; width: 1.5rem; height: 1.5rem; border-radius: 6px; font-size: .8rem; font-weight: 600 }
.heat-1 { background: light-dark(#e3e6ea, #30353b); color: var(--foreground) }
.heat-2 { background: light-dark(#f1dfe3, #4a3540); color: var(--foreground) }
.heat-3 { background: light-dark(#eeb1c3, #7c3553); color: var(--foreground) }
.heat-4 { background: light-dark(#c2446f, #d9799b); color: light-dark(#fff, #1d0b12) }
.heat-5 { background: light-dark(#7d173c, #ffb7cf); color: light-dark(#fff, #1d0b12) }

/* Signing in */
.welcome {
  display: grid;
  grid-template-columns: repeat(auto-fit, minmax(min(20rem, 100%), 1fr));
  gap: 3rem;
  place-content: center;
  align-items: center;
  max-width: 68rem;
  min-height: 100dvh;
  margin-inline: auto;
  padding: 2rem 1.25rem;
}

.welcome > .stack { --gap: 1.5rem }
.welcome > .stack > h1 { font-size: clamp(2rem, 5vw, 3rem); line-height: 1.1 }
.steps { display: grid; gap: 1rem; padding: 0; list-style: none }
.steps li { display: flex; gap: .9rem; margin: 0 }
.steps svg { flex: none; width: 1.4rem; height: 1.4rem; color: var(--primary-text) }
.sign-in { width: 100%; max-width: 24rem; margin-inline: auto }
.signed-out { visibility: hidden }
.sign-in-again { width: 26rem; border: 0; background: none; box-shadow: none }
.sign-in-again[open] { display: grid; gap: 1rem }
.sign-in-again > .row { order: -1 }
.sign-in-again::backdrop { background: var(--background) }
fieldset[name=code] { display: contents }
