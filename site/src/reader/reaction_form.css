.ratings { display: grid; grid-template-columns: repeat(5, minmax(0, 1fr)); gap: clamp(.25rem, 1.5vw, .5rem); width: 100% }

.ratings label {
  position: relative;
  display: grid;
  grid-template-columns: none;
  gap: 0;
  justify-items: center;
  padding: .6rem 0;
  border: 1px solid var(--input);
  border-radius: var(--radius);
  font-size: clamp(.75rem, 3vw, .9rem);
}

.ratings strong { font: 600 1.5rem var(--font-heading) }

/* The radio button is invisible, and covers its tile. */
.ratings input { position: absolute; inset: 0; width: 100%; height: 100%; margin: 0; opacity: 0; cursor: pointer }
.ratings label:hover { border-color: var(--primary) }
.ratings label:has(:focus-visible) { outline: 2px solid var(--ring); outline-offset: 2px }
.ratings label:has(:checked) { border-color: var(--primary); background: var(--primary); color: var(--primary-foreground) }
