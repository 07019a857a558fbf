@import "stet/look";

@palette { color: #f2a064; gray: neutral }

:root {
  --bright: #f7a262;
  --brown: #74442c;
  --green: #5fa990;
  --night: #12201f;
  --raised: #1d302e;
  --edge: #35504b;
  --paper: #f6ecd8;
  --faded: #b3c2b8;
  --ink: #33241a;
  --font-heading: "Iowan Old Style", "Palatino Linotype", Palatino, Georgia, serif;
}

body { background: var(--night); }
dialog, .toast { border-color: var(--edge); background: var(--night); color: var(--paper); }

/* The frame */

.page {
  display: grid;
  grid-template: auto minmax(0, 1fr) / minmax(0, 1fr);
  height: 100dvh;
  background: var(--night);
  color: var(--paper);
}

.page > header { display: flex; align-items: center; gap: 0.5rem; padding: 0.5rem 1rem; }
h1 { margin: 0; font-size: 1.35rem; white-space: nowrap; color: var(--bright); }
main { display: grid; grid-template: minmax(0, 1fr) / minmax(0, 1fr) 23rem; }

aside {
  display: flex;
  flex-direction: column;
  gap: 0.8rem;
  padding: 0 1rem 1rem;
  overflow-y: auto;
}

aside > * { flex: none; margin: 0; }

.theater { display: flex; flex-direction: column; container-type: inline-size; }
.stage { position: relative; flex: auto; overflow: hidden; border-top-right-radius: 0.75rem; }

.stage canvas {
  position: absolute;
  inset: 0;
  width: 100%;
  height: 100%;
  user-select: none;
  -webkit-tap-highlight-color: transparent;
}

.stage.working canvas { cursor: pointer; touch-action: none; }
.stage.planning canvas { cursor: pointer; touch-action: manipulation; outline-offset: -3px; }
.stage.designing canvas { cursor: crosshair; touch-action: none; outline-offset: -3px; }

.caption {
  position: absolute;
  top: 0.6rem;
  right: 0.6rem;
  margin: 0;
  padding: 0.2rem 0.7rem;
  border-radius: 1rem;
  background: rgb(18 32 31 / 0.8);
  font-size: 0.8rem;
  pointer-events: none;
}

/* Buttons */

.page button {
  border-color: var(--edge);
  background: var(--raised);
  color: var(--paper);
  touch-action: manipulation;
  user-select: none;
}

.page button:hover { filter: brightness(1.12); }

.page button.primary {
  border-color: transparent;
  background: linear-gradient(160deg, #ffc08e, #e88a48);
  color: var(--ink);
}

button.large { min-height: 3.2rem; font-size: 1.1rem; font-weight: 650; }
.controls { display: grid; grid-template-columns: 1fr 1fr; gap: 0.5rem; }
.controls .large { grid-column: 1 / -1; }
.controls .held { touch-action: none; }

.controls kbd {
  padding: 0 0.35em;
  border: 1px solid;
  background: none;
  box-shadow: none;
  color: inherit;
  font-size: 0.7rem;
  opacity: 0.7;
}

.option {
  justify-content: start;
  gap: 0.6rem;
  height: auto;
  padding: 0.4rem 0.7rem;
  text-align: start;
  white-space: normal;
}

.option small { display: block; font-weight: 400; color: var(--faded); }
.option svg { flex: none; width: 1.8rem; height: 1.8rem; color: var(--faded); }
.option[aria-checked="true"] svg { color: #ffe94d; }

@media (pointer: coarse) {
  .controls kbd { display: none; }
}

/* The council's letters */

.letter {
  display: grid;
  gap: 0.55rem;
  padding: 1.1rem 1.2rem;
  border-radius: 0.5rem;
  background: var(--paper);
  color: var(--ink);
  font-family: var(--font-heading);
}

.letter > * { margin: 0; }
.letter h2 { font-size: 1.7rem; line-height: 1.1; }
.letter small, .terms { font: 0.8rem var(--font-sans); color: #75543c; }
.terms { padding-top: 0.55rem; border-top: 1px solid #d9c7a6; }
.terms span { display: block; }

/* Baffles */

.planner, .baffles { display: grid; gap: 0.4rem; }
.planner ~ .primer { order: 1; }
.planner p, .baffles p { margin: 0; text-align: center; }
.reach { font: 1.25rem var(--font-heading); font-variant-numeric: lining-nums; }
.reach.blocked, .chosen strong, .refusal { color: #ff9d8f; }
.chosen, .stock, .refusal { font-size: 0.875rem; }
.chosen > * { display: block; }
.baffles .controls { grid-template-columns: repeat(3, 1fr); }
.baffles .controls button { gap: 0.3rem; min-height: 2.6rem; padding-inline: 0.3rem; }
.stock { display: flex; align-items: center; justify-content: space-between; }

/* This keeps its line while it's empty, so that the buttons below it never move. */
.refusal { min-height: 1lh; }

/* At work */

.figures { display: grid; grid-template-columns: repeat(3, 1fr); gap: 0; text-align: center; }
.figures dt { font-size: 0.8rem; color: var(--faded); }

.figures dd {
  margin: 0;
  font: 1.8rem / 1.1 var(--font-heading);
  font-variant-numeric: lining-nums tabular-nums;
}

/* This keeps its line while it's empty, so that the hammer below it never moves. */
.figures .shortage {
  height: 1lh;
  margin-bottom: -0.35rem;
  font: 600 0.75rem / 1.2 var(--font-sans);
  white-space: nowrap;
  color: #ff9d8f;
}

.remark {
  min-height: 2lh;
  text-align: center;
  font-family: var(--font-heading);
  font-style: italic;
}

.remark strong { color: #ffe94d; }

/* The three shades, and the charts that use them */

.bright { background: var(--bright); fill: var(--bright); color: var(--ink); }
.brown { background: var(--brown); fill: var(--brown); color: var(--paper); }
.green { background: var(--green); fill: var(--green); color: var(--night); }

.primer { display: grid; gap: 0.3rem; padding-left: 1.2rem; font-size: 0.875rem; }
.primer b { padding: 0 0.3em; border-radius: 0.25em; font-weight: 600; }

.almanac h3 { margin: 0 0 0.3rem; font-size: 1rem; }
.almanac h3 small { display: block; font: 0.78rem var(--font-sans); color: var(--faded); }
.almanac ul { margin: 0 -0.4rem; padding: 0; list-style: none; }

.almanac li {
  display: grid;
  grid-template-columns: 5.6rem 1fr;
  margin: 0;
  padding: 0.25rem 0.4rem;
  border-radius: 0.4rem;
}

.almanac .current { background: var(--edge); }
.exposure { display: flex; align-items: center; font-size: 0.8rem; }
.exposure svg { width: 0.7rem; height: 0.7rem; color: #8fd0ff; fill: currentColor; }
.exposure svg:first-of-type { margin-left: 0.2rem; }

.timeline {
  position: relative;
  display: flex;
  font-size: 0.7rem;
  line-height: 1.4rem;
  text-align: center;
  white-space: nowrap;
}

/* The marker for today passes behind the digits. */
.timeline span { position: relative; z-index: 1; padding-inline: 1px; background: inherit; }

.timeline i {
  position: absolute;
  inset-block: -0.25rem;
  width: 2px;
  margin-left: -1px;
  background: white;
  box-shadow: 1px 0 var(--night), -1px 0 var(--night);
}

.miniature { display: block; shape-rendering: crispEdges; }
.comparison { display: grid; grid-template-columns: 1fr 1fr; gap: 0.75rem; }
.comparison figure { margin: 0; }
.comparison .miniature { width: 100%; max-height: 6.5rem; }

.comparison figcaption {
  margin-top: 0.2rem;
  font-size: 0.78rem;
  text-align: center;
  color: var(--faded);
}

/* The time lapse */

.lapse {
  display: flex;
  flex-wrap: wrap;
  align-items: center;
  gap: 0.3rem 0.7rem;
  padding: 0.5rem 1rem;
}

.lapse input { flex: 1; min-width: 200px; }

.lapse .year {
  width: 4.2em;
  font: 1.15rem var(--font-heading);
  font-variant-numeric: lining-nums tabular-nums;
  white-space: nowrap;
}

/* Where the buttons would leave it too little, the slider has a row to itself. */
@container (max-width: 32rem) {
  .lapse input { order: -1; flex-basis: 100%; }
  .lapse .year { flex: auto; }
}

/* The choice of designs */

nav { display: flex; gap: 0.6rem; margin-inline: auto; }
nav > div { display: grid; justify-items: center; gap: 0.2rem; width: 3rem; min-width: 0; }
nav button { width: 100%; min-width: 0; height: 2.2rem; min-height: 0; padding: 0.15rem; }
.page nav button { background: var(--green); }
nav button[aria-pressed="true"] { box-shadow: 0 0 0 2px var(--paper); }
nav button::before, nav button::after { display: none; }
nav .miniature { width: 100%; height: 100%; }

.stars { display: flex; gap: 0.1em; font-size: 0.68rem; color: var(--edge); }
nav .stars { font-size: min(0.68rem, 2.1vw); }
.stars svg { display: block; width: 1em; height: 1em; fill: currentColor; }
.stars .earned { color: #f2bc3c; }
.letter .stars { font-size: 1.7rem; color: #d9c7a6; }
.letter .earned { color: #d9822b; }

/* The studio */

.brushes { display: grid; grid-template-columns: repeat(3, 1fr); gap: 0.5rem; }
.brushes button { min-height: 2.8rem; padding-inline: 0.3rem; }
.brushes span { width: 1.4rem; height: 1.4rem; border-radius: 0.25rem; }
.brushes [aria-pressed="true"], .planner [aria-pressed="true"] { box-shadow: 0 0 0 2px var(--paper); }
aside select { width: 100%; border-color: var(--edge); background-color: var(--raised); }

#uncopied-link {
  display: flex;
  align-items: start;
  gap: 0.5rem;
  padding: 0.6rem;
  border: 1px solid #ff9d8f;
  border-radius: 0.5rem;
  font-size: 0.875rem;
  scroll-margin: 0.5rem;
}

#uncopied-link p { flex: 1; margin: 0; }
#uncopied-link span { display: block; word-break: break-all; user-select: all; }

/* A contrast theme replaces colors and drops backgrounds, so whatever they say is kept or redrawn. */

@media (forced-colors: active) {
  .bright, .brown, .green, .timeline { forced-color-adjust: none; }
  .almanac .current { outline: 2px solid Highlight; outline-offset: -2px; }
  .stars > :not(.earned) svg { fill: none; }
  .exposure svg, .option svg { forced-color-adjust: auto; }
  :is(nav, .brushes, .planner) button[aria-pressed="true"] { box-shadow: 0 0 0 3px Highlight; }
}

/* A phone, held upright or on its side */

@media (max-width: 56rem) and (orientation: portrait), (max-width: 36rem) {
  .page { height: auto; min-height: 100dvh; }
  main { display: block; }
  aside { padding-top: 0.6rem; }
  .planner, .brushes:has(+ .planner) { order: -1; }
  .stage { height: min(95vw, 60dvh); border-radius: 0; }
}

@media (max-width: 64rem) {
  .page > header { flex-wrap: wrap; }
  h1 { flex: 1; }
  nav { order: 1; justify-content: center; gap: min(0.6rem, 1vw); width: 100%; }
}

@media (max-width: 46rem) {
  h1 { font-size: 1.2rem; }
  aside { gap: 0.55rem; }
  .figures dd { font-size: 1.4rem; }
}

@media (max-height: 30rem) and (orientation: landscape) {
  .page { height: auto; }
  main { height: 100dvh; }
}
