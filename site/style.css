@import "stet/look";

/* The build works out the page's colors from this one. `stet doc PAGE-PARTS.look` has the other settings, and the classes. */
@palette { color: #2a5bd7 }

.scene { position: relative; aspect-ratio: 1200 / 720; width: 1200px }
.scene canvas { position: absolute; inset: 0; width: 100%; height: 100% }
