.help { width: min(74rem, 100vw - 1rem); max-width: none }
h2 { font: 700 1.7rem var(--font-heading); outline: none }

.topics {
  display: grid;
  grid-template-columns: repeat(auto-fit, minmax(min(19rem, 100%), 1fr));
  gap: .8rem 2rem;
}

h3 { margin: 0; font-size: .95rem; color: var(--leaf) }
p { margin: 0 }

.help :global(dl.shortcuts) {
  display: block;
  columns: 11rem;
  column-gap: 2rem;
  padding-top: .6rem;
  border-top: 1px solid var(--border);
}
