@import "stet/look";

@palette { color: #9bdb5f; gray: warm }

:root {
  --font-heading: "Iowan Old Style", "Palatino Linotype", Palatino, Georgia, serif;
  --leaf: #b4e88a;
  --queen: #e2a4f5;
}

/* The stage takes the width at which its picture, with what's above and below, fills the window. */
.game {
  --around-picture: 17.5rem;
  --stage-width: max(32rem, (100dvh - var(--around-picture)) * 5 / 3);
  display: grid;
  grid-template: "bar bar" auto "stage side" auto / minmax(0, var(--stage-width)) 22rem;
  place-content: center;
  gap: .6rem .75rem;
  min-height: 100dvh;
  padding: .5rem .75rem;
}

.game.on-title {
  --around-picture: 3rem;
  grid-template-areas: "stage side";
  grid-template-rows: auto;
}

.stage { grid-area: stage; display: grid; gap: .5rem; align-content: start; min-width: 0 }
.on-title .stage { align-content: center }
aside { grid-area: side; min-width: 0 }

.picture { position: relative; container-type: inline-size }
.scene { position: relative; aspect-ratio: 5 / 3; border-radius: var(--radius); overflow: hidden }
.scene canvas { position: absolute; inset: 0; width: 100%; height: 100% }
.toasts { --toasts-inset: 4.6rem auto auto max(.5rem, 50vw - 22.5rem) }
.portrait { width: 3rem; height: 2rem }

@media (width < 860px) {
  .game { grid-template: "bar" "stage" "side" / minmax(0, 1fr); align-content: start; padding: 0 .5rem 1rem }
  .game.on-title { grid-template: "stage" "side" / minmax(0, 1fr); padding-top: .5rem }
}
