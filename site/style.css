@import "stet/look";

@palette { color: #c23a24; gray: warm }

:root {
  --ink: #23293a;
  --paper: #fbf1dc;
  --font-heading: "Iowan Old Style", "Palatino Linotype", Palatino, Georgia, "Liberation Serif", serif;
}

main {
  display: grid;
  height: 100dvh;
  color: var(--ink);
  background: var(--paper);
}

/* The field */

.stage { position: relative; min-width: 0; min-height: 0; color: var(--paper) }
.stage canvas { position: absolute; inset: 0; width: 100%; height: 100% }
.stage h1 { position: absolute; top: 1.25rem; left: 1.5rem; margin: 0; font-size: 2rem; font-weight: 500 }
