@import "stet/look";

@palette { color: #f0c674; gray: cool }

html, body { margin: 0; height: 100%; overflow: hidden; background: #090b1a; }

/* The canvas fills the window, and the track is fitted to the stage, which the panels leave free. */
main { position: fixed; inset: 0; display: grid; }
canvas { position: fixed; inset: 0; width: 100%; height: 100%; touch-action: none; }
.stage { position: relative; display: grid; place-items: center; pointer-events: none; }
