header { grid-area: bar; display: flex; flex-wrap: wrap; align-items: center; gap: .5rem 2rem }
h1 { font-size: 1.25rem; margin: 0 auto 0 0 }
dl { display: flex; gap: 1.6rem; margin: 0 }
dl div { min-width: 3.6rem }
dt { font-size: .72rem; color: var(--muted-foreground); white-space: nowrap }

dd {
  margin: 0;
  font-size: 1.15rem;
  font-weight: 700;
  line-height: 1.2;
  font-variant-numeric: tabular-nums;
  white-space: nowrap;
}

#day { min-width: 6.8rem }
.fungus { position: relative; display: grid; grid-template-rows: auto auto; grid-auto-flow: column }
#fungus { color: var(--leaf) }

#blight {
  grid-row: span 2;
  align-self: center;
  width: 6rem;
  margin-left: .6rem;
  font-size: .75rem;
  white-space: normal;
  color: #f0b0ff;
}

.controls { display: flex; align-items: center; gap: .4rem }
.play { width: 5.8rem }

@media (width < 75rem) {
  h1 { position: absolute; clip-path: inset(50%); width: 1px; height: 1px; overflow: hidden }
  header { justify-content: space-between }
}

@media (width < max(860px, 53.75rem)) { /* tall bar */
  header { position: sticky; top: 0; z-index: 2; padding: .4rem 0; background: var(--background) }
  dl, .controls { flex: 1; justify-content: space-between; gap: .4rem }

  /* The blight has a line kept for it, so that the buttons below don't move as it comes and goes. */
  dl { padding-bottom: .5rem }
  #blight { position: absolute; top: 100%; width: max-content; margin: 0 }
}

/* With large text on a phone, the figures take two rows, and the controls close up. */
@media (width < 22.5rem) { /* cramped */
  header { row-gap: .1rem }
  dl { display: grid; grid-template-columns: 1fr 6.8rem; gap: 0; padding-bottom: 1rem }

  /* The blight's line goes below both rows. */
  dl { position: relative }
  .fungus { position: static }
  #blight { top: auto; bottom: 0 }

  .controls { gap: .1rem }
  .controls button { min-width: 0; padding-inline: .3rem }
  .controls .icon { width: 1.6rem }
  .play { width: 3.6rem }
  .play :global(svg) { display: none }
}
