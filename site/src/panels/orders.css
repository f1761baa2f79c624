.orders { display: grid; gap: .5rem; height: 100%; container-type: inline-size }

section {
  display: grid;
  align-content: space-evenly;
  gap: .15rem;
  padding: .45rem .75rem;
  border-radius: var(--radius);
  border-left: 3px solid;
  background: var(--card);
}

header { display: flex; align-items: center; gap: .4rem }
h2 { flex: 1; margin: 0; font-size: 1.15rem; color: inherit }

button {
  min-width: 2.9rem;
  font-weight: 700;
  color: inherit;
  border-color: currentColor;
  background: color-mix(in srgb, currentColor 14%, transparent);
}

button:enabled:hover { background: color-mix(in srgb, currentColor 30%, transparent) }
button:disabled { opacity: .3 }
.terms { margin: 0; font-size: .78rem; color: var(--muted-foreground) }
.terms b { color: var(--foreground) }

.gauge {
  display: grid;
  grid-template-columns: 4.6rem 1fr 5.4rem;
  align-items: center;
  gap: .4rem;
  font-size: .8rem;
}

.gauge span { color: var(--foreground) }
.figure { text-align: right; font-variant-numeric: tabular-nums; white-space: nowrap }
.track { height: .55rem; border-radius: 1rem; background: rgb(255 255 255 / .08); overflow: hidden }
.track div { height: 100%; border-radius: inherit; background: currentColor; transition: width .3s }

ul {
  display: flex;
  gap: .25rem;
  margin: 0;
  padding: 0;
  list-style: none;
  font-size: .7rem;
  white-space: nowrap;
  overflow: hidden;
}

li {
  margin: 0;
  padding: .05rem .35rem;
  border-radius: .3rem;
  color: var(--muted-foreground);
  background: rgb(255 255 255 / .06);
}

.brood { color: inherit }
.mold { order: -1; color: #10201d; background: #5fe0c8; font-weight: 700 }
.aging { color: #ffb4a6 }

@media (width < 860px) { /* one column */
  .orders { grid-template-columns: repeat(auto-fit, minmax(min(19rem, 100%), 1fr)) }
}

/* Large text can leave a card no room for its buttons beside its name, or its notes on one line. */
@container (width < 19rem) {
  header { flex-wrap: wrap; row-gap: 0 }
  h2 { flex-basis: calc(100% - 3.5rem) }
  button { flex: 1 }
  .gauge { grid-template-columns: 4rem 1fr 5rem }
  ul { flex-wrap: wrap; align-content: start; min-height: 2.55rem }
}
