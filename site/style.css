@import "stet/look";

/* Four widths are shared by several sheets. A query can't use a variable, so each is written out,
   with its name beside it. Change all that have the same name together.

   one column  A window under 860px. The orders go below the picture.
   tall bar    A window under 860px or 53.75rem, which is the same width at font size 16. The top
               bar wraps, and stays in view. Both numbers move with "one column".
   cramped     A window under 22.5rem, which is 360px at font size 16. That's the least width that
               the page supports, so only larger text gets here.
   topsoil     A picture of at least 42.5rem, or more with very large text. The plants' tags lie in
               it, and not below it. plant_tags.css works this out. */

@palette { color: #9bdb5f; gray: warm }

:root {
  --font-heading: "Iowan Old Style", "Palatino Linotype", Palatino, Georgia, serif;
  --leaf: #b4e88a;
  --queen: #e2a4f5;
}

/* The stage takes the width at which its picture, with what's above and below, fills the window. */
.game {
  --around-picture: 17.5rem;
  --stage-width: max(46rem, (100dvh - var(--around-picture)) * 5 / 3);
  display: grid;
  grid-template: "bar bar" auto "stage side" auto / minmax(0, var(--stage-width)) min(22rem, 45%);
  justify-content: center;
  align-content: center;
  gap: .6rem .75rem;
  min-height: 100dvh;
  padding: .5rem .75rem;
}

.game.on-title {
  --around-picture: 3rem;
  grid-template-areas: "stage side";
  grid-template-rows: auto;
}

.stage { grid-area: stage; display: grid; gap: .5rem; align-content: start; min-width: 0 }
.on-title .stage { align-content: center }
/* In a short window the almanac has to be scrolled to, but the orders stay in view. */
aside { grid-area: side; min-width: 0; max-height: max(36rem, 100dvh - 4.4rem) }
.on-title aside { max-height: none }

.picture { position: relative; container-type: inline-size }
.scene { position: relative; width: 100cqw; aspect-ratio: 5 / 3; border-radius: var(--radius); overflow: hidden }
.scene canvas { position: absolute; inset: 0; width: 100%; height: 100% }

/* The zoom buttons lie on the bare soil above the nursery, where they hide nothing. */
.picture :has(> [aria-label="Zoom in"]) { inset: 35cqw auto auto .5rem; opacity: .75 }

.portrait { width: 3rem; height: 2rem }

/* The news is 21rem wide. It's centered on the picture, some 12rem left of the window's middle. */
.toasts { --toasts-inset: 4.6rem auto auto max(.5rem, 50vw - 12rem - 21rem / 2) }

/* The news stays below the top bar, which gets taller as it gets narrower. */
@media (width < max(860px, 53.75rem)) { /* tall bar */
  .toasts { --toasts-inset: 6.7rem auto auto .5rem }
}

@media (width < 22.5rem) { /* cramped */
  .toasts { --toasts-inset: 9.2rem auto auto .5rem }
}

@media (width < 860px) { /* one column */
  .game, .game.on-title {
    display: flex;
    flex-direction: column;
    align-content: normal;
    justify-content: start;
    padding: 0 .5rem 1rem;
  }

  .game.on-title { padding-top: .5rem }
  .stage { display: contents }
  .picture :has(> [aria-label="Zoom in"]) { scale: .7; transform-origin: left }
  aside { max-height: none }

  /* They can go higher only while the plants' tags are below the picture. In one column the
     picture is too small for the topsoil's other limit to matter. */
  @container (width < 42.5rem) { /* not topsoil */
    .picture :has(> [aria-label="Zoom in"]) { top: 27cqw }
  }
}
