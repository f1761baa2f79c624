/* The tags go below the picture, unless it's large enough for them to lie in its topsoil. */
ul {
  /* The text grows with the picture. A font above 16px shrinks the picture, so the text also gets a
     share of the difference. */
  --text-size: 1.36cqw + .45 * (1rem - 16px);
  display: grid;
  grid-template-columns: repeat(3, 1fr);
  gap: .3rem;
  margin: .4rem 0 0;
  padding: 0;
  list-style: none;
}

li {
  display: grid;
  grid-template-columns: 1fr 1fr;
  align-content: start;
  align-items: center;
  column-gap: .25em;
  margin: 0;
  padding: .35rem .25rem;
  border-radius: var(--radius);
  background: var(--card);
  font-size: clamp(.78rem, var(--text-size), .95rem);
  line-height: 1.2;
  text-align: center;
  white-space: nowrap;
  color: #fbeedb;
}

/* A tag's words take the place of its Sample button, so that no other button moves. */
.strange { grid-template-rows: auto auto 2.4em }
b, small, span:last-child { grid-column: span 2 }
small { font-size: .88em; color: #dcc4a4 }

button {
  min-height: 0;
  height: auto;
  padding: .5em 0;
  font-size: 1em;
  font-weight: 700;
  color: #16240c;
  background: var(--leaf);
  border: 0;
}

button:enabled:hover { background: #d7f9b8 }
.sample { background: #ffe08a }
.sample:enabled:hover { background: #fff0c2 }
.give-up { color: #fbe9ff; background: #5b2a6e; box-shadow: inset 0 0 0 1px #f0b0ff }
.give-up:enabled:hover { background: #7a3c92 }
span { font-weight: 600; white-space: normal; text-wrap: balance }
.sampling span, .on_trial span { color: #ffe08a }
.wholesome span, .must_be_wholesome span { color: var(--leaf) }
.harmful span, .rejected span, .must_be_bitter span { color: #f0b0ff }

/* The tags fit the topsoil while their text is at most 1.6% of the picture's width. The text is
   .68rem or --text-size, whichever is larger, so both have to fit:
   - .68rem does from a width of .68rem / 1.6%, which is 42.5rem.
   - --text-size takes 1.36%, which leaves .24% for its .45 * (1rem - 16px).
     So it fits from a width of .45 / .24%, or 187.5, times (1rem - 16px). */
@container (width >= max(42.5rem, 187.5 * (1rem - 16px))) { /* topsoil */
  /* Each has a column of its own under its plant, and the middle one is left for the entrance. */
  ul {
    position: absolute;
    inset: 39% 0 auto;
    grid-template-columns: 14.5% 14.5% min-content 1fr min-content 14.5% 14.5%;
    gap: 2px;
    align-items: start;
    margin: 0;
    pointer-events: none;
  }

  li {
    display: flex;
    flex-wrap: wrap;
    justify-content: center;
    align-items: normal;
    padding: 0;
    background: none;
    font-size: clamp(.68rem, var(--text-size), .95rem);
    text-shadow: 0 0 4px #2b1a0e;
    pointer-events: auto;
  }

  #cassava { grid-column: 5 }
  b, small, span { width: 100% }
  button { margin-top: .15em; padding: .25em .35em; text-shadow: none }

  /* The count is as tall as the Sample button that it replaces, so "Open trail" can't land there. */
  .sampling span { margin-top: .15em; padding-block: .25em }

  /* They would no longer be under their plants. */
  :global(.zoomed) ul { display: none }
}

/* Three columns would leave no room for two buttons side by side. */
@container (width < max(520px, 31rem)) {
  ul { grid-template-columns: repeat(2, 1fr) }
}

/* Nor would two. The yield then has room beside the name. */
@container (width < 20rem) {
  ul { grid-template-columns: 1fr }
  .strange { grid-template-rows: auto 2.4em }
  b, small { grid-column: auto }
}
