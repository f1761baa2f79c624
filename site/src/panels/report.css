.report {
  display: grid;
  gap: 1rem;
  align-content: center;
  height: 100%;
  padding: 1rem 1.1rem;
  border-radius: var(--radius);
  background: var(--card);
}

h2 { margin: 0; font: 700 2.3rem / 1.05 var(--font-heading); color: var(--queen); outline: none }
p, dl { margin: 0 }
#outcome { font-size: 1rem }
dl { display: grid; gap: .3rem }
dt { font-size: inherit; color: inherit }
dl div { display: flex; justify-content: space-between }

dl div:first-child {
  padding-bottom: .4rem;
  border-bottom: 1px solid var(--border);
  font-weight: 700;
}

dd { margin: 0; font-variant-numeric: tabular-nums }
