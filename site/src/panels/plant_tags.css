ul { margin: 0; padding: 0; list-style: none }

li {
  display: grid;
  justify-items: center;
  align-content: start;
  margin: 0;
  font-size: .78rem;
  line-height: 1.2;
  white-space: nowrap;
  color: #fbeedb;
}

small { font-size: .88em; color: #dcc4a4 }

button {
  min-height: 0;
  height: auto;
  margin-top: .15em;
  padding: .25em .7em;
  font-size: 1em;
  font-weight: 700;
  color: #16240c;
  background: var(--leaf);
  border: 0;
}

button:enabled:hover { background: #d7f9b8 }
span { font-weight: 600 }
.on_trial span { color: #ffe08a }
.wholesome span { color: var(--leaf) }
.harmful span, .rejected span { color: #f0b0ff }

/* On a large picture the tags lie in the topsoil, and on a small one they go below it. */
@container (width >= 680px) {
  li {
    position: absolute;
    top: 39%;
    translate: -50%;
    font-size: clamp(.68rem, 1.36cqw, .95rem);
    text-shadow: 0 0 4px #2b1a0e;
  }

  button { text-shadow: none }

  /* They would no longer be under their plants. */
  :global(.zoomed) ul { display: none }
}

@container (width < 680px) {
  ul { display: grid; grid-template-columns: repeat(3, 1fr); gap: .3rem; margin-top: .4rem }
  li { padding: .35rem 0; border-radius: var(--radius); background: var(--card) }
  button { padding-block: .5em }
}
