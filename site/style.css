@import "stet/look";

@palette { color: #c23a24; gray: warm }

:root {
  --ink: #23293a;
  --paper: #fbf1dc;
  --font-heading: "Iowan Old Style", "Palatino Linotype", Palatino, Georgia, "Liberation Serif", serif;
}

main {
  display: grid;
  height: 100dvh;
  color: var(--ink);
  background: var(--paper);
}

/* The field */

.stage { position: relative; min-width: 0; min-height: 0; color: var(--paper) }
.stage canvas { position: absolute; inset: 0; width: 100%; height: 100%; cursor: grab; touch-action: none; outline-offset: -3px }
.stage canvas.held { cursor: grabbing }
.stage header { position: absolute; top: 1.25rem; left: 1.5rem; max-width: 19rem; pointer-events: none; user-select: none }
.stage h1 { margin: 0 0 0.35rem; font-size: 1.9rem; font-weight: 500; line-height: 1.1 }
.stage header p { margin: 0; font-size: 0.875rem; line-height: 1.45 }
.stage kbd { color: inherit; background: rgb(255 255 255 / 0.14); border-color: rgb(255 255 255 / 0.3) }

@media (hover: none) {
  .keys { display: none }
}
