.title { display: grid; gap: 1rem; align-content: center; height: 100%; padding: 1rem }
h1 { font-size: 3.1rem; line-height: 1.02; margin: 0 0 .4rem }
h1 em { color: var(--leaf) }
p { margin: 0; font-size: 1rem; line-height: 1.5 }
.goal { color: var(--queen); font-weight: 600 }
#lost { padding: .6rem .75rem; border-radius: var(--radius); background: var(--card) }
form { display: grid; gap: .8rem }
button { width: 100%; min-height: 2.9rem; font-size: 1.05rem }
label { display: flex; flex-wrap: wrap; align-items: center; gap: .3rem .8rem }
input { width: 5.5rem }
