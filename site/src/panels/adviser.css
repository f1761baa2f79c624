.adviser {
  --longest-advice: 4.9rem;
  display: flex;
  align-items: center;
  gap: .6rem;
  min-height: 2.7rem;
  padding: .2rem .75rem;
  border-radius: var(--radius);
  background: var(--card);
  color: var(--leaf);
}

.adviser :global(svg) { flex: none }
.urgent { background: color-mix(in srgb, var(--leaf) 16%, var(--card)) }
p { flex: 1; margin: 0; font-size: .88rem; line-height: 1.25; color: var(--foreground) }

/* There's room for the longest advice, so that the buttons below don't move as it changes. */
@media (width < 860px) { /* one column */
  .adviser { min-height: var(--longest-advice) }
}

/* Here it takes more lines, so the room grows by .4 of whatever the window lacks of this width. */
@media (width < 22.5rem) { /* cramped */
  .adviser { flex-wrap: wrap; min-height: calc(var(--longest-advice) + .4 * (22.5rem - 100vw)) }
  p { flex-basis: 75% }
}
