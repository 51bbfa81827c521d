.cover {
  flex: none;
  display: grid;
  place-items: center;
  width: 7.5em;
  aspect-ratio: 2 / 3;
  padding: .9em .6em .9em 1em;
  border-radius: .15em .45em .45em .15em;
  background-image: linear-gradient(90deg, #0005, #fff2 .35em, #0002 .5em, transparent .8em);
  box-shadow: 0 .2em .6em #0003;
  color: #fbeedd;
  font-family: var(--font-heading);
  font-size: var(--cover-size, .8rem);
  line-height: 1.2;
  text-align: center;
}

span {
  max-height: 8.4em;
  padding-block: .6em;
  border-block: 1px solid #fbeedd88;
  overflow: hidden;
  overflow-wrap: anywhere;
}
