@import "stet/look";

@palette { color: #c23a24; gray: warm }

:root {
  --ink: #23293a;
  --paper: #fbf1dc;
  --faded-ink: #625b52;
  --rule: #e2d2b2;
  --indigo: #24467a;
  --vermilion: #c23a24;
  --footing: 3.5rem;
  --font-heading: "Iowan Old Style", "Palatino Linotype", Palatino, Georgia, "Liberation Serif", serif;
}

main {
  display: grid;
  grid-template: "stage panel" minmax(0, 1fr) "gauges panel" auto / minmax(0, 1fr) 21rem;
  height: 100dvh;
  color: var(--ink);
  background: var(--paper);
}

/* The field */

.stage { grid-area: stage; position: relative; min-width: 0; min-height: 0; color: var(--paper) }
.stage canvas { position: absolute; inset: 0; width: 100%; height: calc(100% - var(--footing)); cursor: grab; touch-action: none }
.stage canvas.held { cursor: grabbing }
.stage header { position: absolute; top: 1.25rem; left: 1.5rem; max-width: 19rem; pointer-events: none; user-select: none }
.stage h1 { margin: 0 0 0.35rem; font-size: 1.9rem; font-weight: 500; line-height: 1.1 }
.stage header p { margin: 0; font-size: 0.875rem; line-height: 1.45 }
.stage kbd { color: inherit; background: rgb(255 255 255 / 0.14); border-color: rgb(255 255 255 / 0.3) }

/* In one row, these would reach over the place where the kite likes to fly. */
.toolbar { position: absolute; top: 1.1rem; right: 1.1rem; display: grid; grid-template-columns: auto auto; gap: 0.4rem; pointer-events: none }
.toolbar button { color: var(--paper); background: rgb(15 35 70 / 0.4); border-color: transparent; border-radius: 2rem; box-shadow: none; pointer-events: auto }
.toolbar button:last-child { grid-column-end: -1 }
.toolbar button:hover:enabled { border-color: var(--paper) }
.toolbar button:focus-visible { outline-color: var(--paper) }
.toolbar button[aria-pressed="true"] { color: var(--ink); background: var(--paper) }
.launch { position: absolute; top: 50%; left: 50%; translate: -50% -50%; padding: 0.7rem 1.4rem; height: auto; font-size: 1.1rem }

/* A tooltip lies over the next buttons, and mustn't keep the mouse from them. */
.tip { pointer-events: none }
.tipless .tip { visibility: hidden }

/* The grass runs on below the picture, so that these controls can never cover the flyer or the kite. */
.footing { position: absolute; inset: auto 0 0; display: flex; gap: 0.4rem 1.25rem; align-items: center; height: var(--footing); padding-inline: 1.5rem; background: linear-gradient(#5d8543, #3f6633 0.7rem, #35592d); user-select: none }
.footing button { color: var(--paper); background: rgb(15 40 20 / 0.4); border-color: transparent; border-radius: 2rem; box-shadow: none; touch-action: manipulation }
.footing button:hover:enabled { border-color: var(--paper) }
.footing button:focus-visible { outline-color: var(--paper) }
.footing button[aria-pressed="true"] { color: var(--ink); background: var(--paper) }
.paces { display: flex; gap: 0.3rem }
.breath { display: grid; grid-template-columns: 1fr auto; gap: 0.2rem; flex: 0 1 11rem; min-width: 7rem; font-size: 0.8rem; line-height: 1.2; font-variant-numeric: tabular-nums }
.breath progress { grid-column: 1 / -1; width: 100%; height: 0.5rem; appearance: none; color: inherit; border: 0; border-radius: 1rem; overflow: hidden; background: rgb(15 40 20 / 0.5) }
.breath progress::-webkit-progress-bar { background: none }
.breath progress::-webkit-progress-value { background: currentColor }
.breath progress::-moz-progress-bar { background: currentColor }
.breath.spent { color: #ffd27a; font-weight: 600 }
.times { display: flex; gap: 1rem; margin: 0 0 0 auto; white-space: nowrap }
.times div { min-width: 2.75rem }
.times dt { font-size: 0.8rem; line-height: 1.2; color: inherit }
.times dd { margin: 0; font: 500 1.15rem/1.1 var(--font-heading); font-variant-numeric: lining-nums tabular-nums }
.footing .by-hand { flex: none; color: var(--ink); background: #f2b134 }

/* The gauges */

.gauges { grid-area: gauges; display: grid; grid-template-columns: minmax(11rem, 1.1fr) auto minmax(9rem, 1fr); gap: 0.75rem 1.5rem; align-items: center; padding: 0.75rem 1.5rem }
.mood { display: grid; align-content: start; height: 4.25rem }
.mood strong { font: 500 1.4rem/1.25 var(--font-heading) }
.mood span, .gauges dt, figcaption { font-size: 0.8rem; line-height: 1.3; color: var(--faded-ink) }
.gauges dl { display: flex; gap: 1.25rem; margin: 0 }
.gauges dt { white-space: nowrap }
.gauges dd { margin: 0; font: 500 1.4rem/1.3 var(--font-heading); font-variant-numeric: lining-nums tabular-nums }
.gauges .stalled::after { content: " stall"; font-size: 0.9rem }
.at-hand dd { color: var(--indigo) }
.at-kite dd, .gauges .stalled { color: var(--vermilion) }
figure { margin: 0 }
figcaption { margin-top: 0.2rem }
#pulls { display: block; width: 100%; height: 3.25rem }

/* The panel */

aside { grid-area: panel; display: grid; align-content: start; gap: 0.8rem; padding: 1.1rem 1.25rem; overflow-y: auto; border-left: 1px solid var(--rule); background: #f6e9cd }
aside button { min-width: 0; padding-inline: 0; color: var(--ink); background: var(--paper); border-color: var(--rule); box-shadow: none }
aside button:hover { border-color: var(--ink) }
aside button[aria-pressed="true"] { color: var(--paper); background: var(--ink); border-color: var(--ink) }
.presets { display: grid; grid-template-columns: repeat(3, 1fr); gap: 0.4rem }
.slidable { display: block }

.closeup { position: relative }
.closeup canvas { display: block; width: 100%; height: clamp(10rem, 100dvh - 32.6rem, 13.5rem); border-radius: 0.5rem; cursor: ew-resize; touch-action: pan-y }
.closeup figcaption { position: absolute; right: 0.4rem; bottom: 3.2rem; padding: 0.1rem 0.5rem; border-radius: 1rem; color: var(--ink); background: rgb(251 241 220 / 0.75); pointer-events: none }
.legs { display: grid; grid-template-columns: repeat(3, 1fr); height: 2.4rem; margin: 0.4rem 0 0; text-align: center }
.legs dt { font-size: 0.8rem; color: var(--faded-ink) }
.legs dd { margin: 0; font-weight: 600; font-variant-numeric: tabular-nums }
.legs .slack { font-style: italic; color: var(--vermilion) }
.winds { display: grid; grid-template-columns: 3rem repeat(4, 1fr); gap: 0.4rem; align-items: center; font-weight: 600 }
.slider { display: grid; grid-template-columns: auto 1fr; gap: 0.2rem 0.5rem; align-items: baseline; font-weight: 600 }
.slider span:first-child { grid-area: 1 / 1 }
.slider small { grid-area: 1 / 2; justify-self: end; font-weight: 400; color: var(--faded-ink) }
.slider .slidable { grid-column: 1 / -1 }
.slider input { display: block; width: 100%; margin: 0; accent-color: var(--vermilion) }
.reel { display: grid; gap: 0.35rem; padding-top: 0.8rem; border-top: 1px solid var(--rule) }
.reel p { margin: 0; font-size: 0.8rem; color: var(--faded-ink); text-align: center; font-variant-numeric: tabular-nums }
/* This keeps its row while it's empty, so that the controls below it stay put. */
#holdup { height: 1rem; margin-block: -0.35rem -0.4rem; line-height: 1rem; font-weight: 600; color: var(--vermilion) }
.tally { display: flex; gap: 2px }
.tally i { flex: 1; height: 0.6rem; border-radius: 1px; background: #d3bb8d }
.tally .in-air { background: var(--indigo) }

@media (hover: none) {
  .keys { display: none }
}

/* On a middling screen the toolbar has only icons, and the mood gets a row of its own. */
@media (width < 72rem) {
  .toolbar button { width: 2.5rem; height: 2.5rem; padding: 0 }
  .toolbar span { position: absolute; width: 1px; height: 1px; overflow: hidden; clip-path: inset(50%) }
  .toolbar { grid-template-columns: auto }
  .gauges { grid-template-columns: auto minmax(0, 1fr); row-gap: 0.25rem }
  .mood { grid-column: 1 / -1; height: 2.9rem }
}

/* Where the field is too narrow for them all, the times and the launch get a row of their own. */
@media (width < 42rem), (56rem <= width < 64rem) and (height >= 33rem) {
  :root { --footing: 5.75rem }
  .footing { display: grid; grid-template-columns: auto minmax(0, 1fr); align-content: center }
  .footing .by-hand { grid-area: 2 / 1 }
  .times { margin: 0 }
}

@media (width < 24rem) {
  .paces button { padding-inline: 0.5rem }
  .times { gap: 0.4rem }
}

/* On a narrow one the field stays in view, and the controls scroll under it. */
@media (width < 56rem), (width < 72rem) and (height < 33rem) {
  html { scroll-padding-top: calc(52svh + var(--footing)) }
  main { display: block; height: auto }
  .stage { position: sticky; top: 0; z-index: 1; height: calc(50svh + var(--footing)) }
  .footing { column-gap: 0.75rem; padding-inline: 1rem }
  .stage header { top: 0.8rem; left: 1rem; max-width: min(19rem, 40%) }
  .stage h1 { font-size: 1.4rem; margin-bottom: 0.25rem }
  .stage header p { font-size: 0.78rem; line-height: 1.3 }
  .toolbar { top: 0.7rem; right: 0.7rem }
  .gauges { grid-template-columns: minmax(0, 1fr); padding-inline: 1rem }
  .gauges dl { justify-content: space-between; gap: 0.5rem }
  .mood { height: 3.9rem }
  aside { padding-inline: 1rem; border-left: 0; border-top: 1px solid var(--rule) }
}

/* A phone on its side has no height to spare, so the field and the controls scroll together. In
   the other layouts, a window this low would leave too little sky for the toolbar's column. */
@media (width < 72rem) and (height < 33rem) {
  html { scroll-padding-top: 0 }
  .stage { position: relative; height: calc(82svh + var(--footing)) }
}
