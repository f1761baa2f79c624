header { grid-area: bar; display: flex; flex-wrap: wrap; align-items: center; gap: .5rem 2rem }
h1 { font-size: 1.25rem; margin: 0 auto 0 0 }
dl { display: flex; gap: 1.6rem; margin: 0 }
dl div { min-width: 3.6rem }
dt { font-size: .72rem; color: var(--muted-foreground); white-space: nowrap }

dd {
  margin: 0;
  font-size: 1.15rem;
  font-weight: 700;
  line-height: 1.2;
  font-variant-numeric: tabular-nums;
  white-space: nowrap;
}

#day { min-width: 6.8rem }
.fungus { position: relative; display: grid; grid-template-rows: auto auto; grid-auto-flow: column }
#fungus { color: var(--leaf) }

#blight {
  grid-row: span 2;
  align-self: center;
  width: 6rem;
  margin-left: .6rem;
  font-size: .75rem;
  white-space: normal;
  color: #f0b0ff;
}

.controls { display: flex; align-items: center; gap: .4rem }
.play { width: 5.8rem }

@media (width < 1200px) {
  h1 { position: absolute; clip-path: inset(50%); width: 1px; height: 1px; overflow: hidden }
  header { justify-content: space-between }
}

@media (width < 860px) {
  header { position: sticky; top: 0; z-index: 2; padding: .4rem 0; background: var(--background) }
  dl, .controls { flex: 1; justify-content: space-between; gap: .4rem }

  /* The blight has a line kept for it, so that the buttons below don't move as it comes and goes. */
  dl { padding-bottom: .5rem }
  #blight { position: absolute; top: 100%; width: max-content; margin: 0 }
}
