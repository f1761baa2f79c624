section {
  display: grid;
  grid-template-columns: 6.4rem 1fr;
  gap: .15rem .6rem;
  padding: .45rem .75rem .3rem;
  border-radius: var(--radius);
  background: var(--card);
  font-size: .75rem;
}

.figures, .strip { display: grid; grid-template-rows: 1.05rem repeat(4, 1.45rem) }

.figures div {
  display: flex;
  align-items: center;
  justify-content: space-between;
  white-space: nowrap;
}

#almanac-day { font-weight: 700 }
.strip { position: relative; min-width: 0; touch-action: pan-y; cursor: crosshair }

/* The slider is only for the keyboard, and the strip stands in for it. */
input { position: absolute; inset: 0; width: 100%; height: 100%; opacity: 0; pointer-events: none }
.strip:has(:focus-visible) { outline: 2px solid var(--leaf); outline-offset: 2px }

svg { width: 100%; height: 100%; shape-rendering: crispEdges }

.puddles > span {
  position: absolute;
  overflow: hidden;
  border-radius: .25rem;
  font-size: .65rem;
  line-height: .95rem;
  text-align: center;
  white-space: nowrap;
  color: #e4f5ff;
  background: #27628f;
}

.future, .closed, .pointer { position: absolute; top: 1rem; bottom: 0; pointer-events: none }

.future {
  right: 0;
  border-left: 2px solid var(--foreground);
  background: color-mix(in srgb, var(--card) 38%, transparent);
}

.pointer { border-left: 1px dashed var(--foreground) }

.closed {
  right: 0;
  padding-left: .3rem;
  border-inline: 1px solid var(--queen);
  color: var(--queen);
  background: color-mix(in srgb, var(--card) 55%, transparent);
}

p {
  grid-column: 1 / -1;
  display: flex;
  justify-content: space-between;
  gap: 1rem;
  margin: 0;
  font-size: .7rem;
  color: var(--muted-foreground);
}

p b { color: var(--queen); white-space: nowrap }

/* On a phone the almanac comes after the orders, which are needed more often. */
@media (width < 860px) { /* one column */
  section { order: 1; grid-template-columns: 5.4rem 1fr }
  .puddles > span, .closed { padding: 0; font-size: .6rem; text-align: center }
}

/* With large text on a phone, the strip needs the whole width. */
@media (width < 22.5rem) { /* cramped */
  section { grid-template-columns: 1fr }
  .figures { grid-template: none / 1fr 1fr; column-gap: 1rem }
  #almanac-day { grid-column: span 2 }
  p { flex-direction: column; gap: 0 }
}
