@import "stet/look";

@palette { color: #d9a441; gray: warm }

:root {
  --font-heading: "Iowan Old Style", "Palatino Linotype", Palatino, Georgia, serif;
  --radius: 8px;
  --gold: #f0c260;
  --cream: #f1e8d6;
  --faded: #b3a791;
  --line: #3a3229;
}

main {
  display: grid;
  grid-template: "header stage" auto "panel stage" minmax(0, 1fr) / 23rem minmax(0, 1fr);
  height: 100dvh;
  background: #1c1814;
  color: var(--cream);
}

/* The panel */

main > header { position: relative; display: flex; grid-area: header; align-items: start; padding: 1.75rem 1.25rem 0 1.75rem; }
.start-over { position: absolute; right: 1.25rem; bottom: -0.125rem; color: var(--faded); }
hgroup { flex: 1; }
hgroup p { margin: 0; color: var(--faded); font: italic 1rem var(--font-heading); }

/* With forced colors, a pressed button's icon only shows against the fill that the look gives it. */
@media not (forced-colors: active) {
  main > header button[aria-pressed] { background: none; }
}

.panel {
  display: flex;
  grid-area: panel;
  flex-direction: column;
  gap: 1.25rem;
  padding: 1.75rem;
  overflow-y: auto;
}

.panel section { display: flex; flex: 1; flex-direction: column; gap: 1rem; }
.panel :is(h1, h2, p, figure, ol, dl) { margin: 0; }
.panel strong { color: var(--gold); font-weight: inherit; }
.panel button { flex-shrink: 0; }
.panel button.primary { min-height: 2.75rem; }

h1 { font-size: 2rem; font-weight: 400; white-space: nowrap; }
h2 { font: 1.4rem / 1.25 var(--font-heading); }

.panel .welcome { justify-content: safe center; gap: 1.75rem; outline: none; }
.choice { display: grid; gap: 0.5rem; }
.choice button { min-height: 2.75rem; }
.lede { font: 1.3rem / 1.45 var(--font-heading); }

.lesson { display: flex; align-items: center; gap: 1rem; }
.tee { flex: none; width: 6.5rem; }
.tee rect { fill: #a6cdb7; }
.tee path { fill: none; stroke: #4b382b; stroke-width: 2; }
.tee text { fill: #23352d; font: italic 15px var(--font-heading); }
.lesson figcaption { color: var(--faded); font-size: 0.875rem; }

/* It's tall enough for any of its messages, so that the buttons under it stay still. */
.note { flex: none; min-height: 7.25rem; padding: 0.25rem 0 0.25rem 1rem; border-left: 3px solid var(--gold); }
.note.wrong { border-color: #e5604b; }
.note h2 + p { margin-top: 0.4rem; color: var(--faded); font-size: 0.95rem; }

.score { display: flex; padding: 0.75rem 0; border-block: 1px solid var(--line); text-align: center; }
.score div { flex: 1; }
.score dt { color: var(--faded); font-size: 0.7rem; letter-spacing: 0.08em; text-transform: uppercase; }
.score dd { margin: 0; font: 1.6rem var(--font-heading); }

.pair { display: flex; flex-wrap: wrap; gap: 0.5rem; }
.pair button { flex-grow: 1; padding-inline: 0.4rem; }
.reminders { display: grid; flex: 1; align-content: center; gap: 1rem; }
.finish { display: grid; gap: 1rem; margin-top: auto; }
.finish .tee { display: none; }
.goal { text-align: center; }
.aside { color: var(--faded); font-size: 0.8rem; }

.replay { display: grid; grid-template-columns: auto 1fr; align-items: center; gap: 0.5rem 0.75rem; }
.replay input { width: 100%; }

.gauges {
  display: flex;
  grid-column: 1 / -1;
  justify-content: space-between;
  font: 1.1rem var(--font-heading);
  font-variant-numeric: tabular-nums lining-nums;
}

.chain ol { display: flex; flex-wrap: wrap; row-gap: 0.25rem; padding: 0.4rem 0 0; list-style: none; }
.chain li { display: flex; align-items: center; margin: 0; color: var(--faded); font: 1.25rem / 1.5 var(--font-heading); }
.chain li.opened { color: var(--cream); }
.thread li.opened { color: #8fb4ff; }
.swatch { display: inline-block; width: 1.25rem; height: 6px; margin-right: 0.4rem; vertical-align: middle; }
.thread .swatch { border: 1px solid #fff; border-radius: 3px; background: #2159c9; }
.way-back .swatch { height: 4px; background: linear-gradient(90deg, #fff 40%, #0000 0 60%, #fff 0); }
.junction { gap: 0.2rem; min-height: 1.875rem; margin: 0 0.3rem; padding: 0 0.45rem; border-radius: 1rem; font: 0.8rem var(--font-sans); }
.junction.misread { border: 2px solid #e5604b; color: #ffb3a4; }
.junction[aria-current="true"] { background: var(--cream); color: #1c1814; }

/* The shelf */

.shelf { text-align: center; }
.wares { display: grid; grid-template-columns: repeat(3, 1fr); gap: 0.25rem; margin-block: 1rem; }
.wares button { display: grid; align-content: end; justify-items: center; padding: 0.75rem 0.25rem; text-align: center; }
.wares button:hover { background: #ffffff10; }
.wares small { color: var(--faded); }

.pot {
  aspect-ratio: 1;
  margin-bottom: 0.6rem;
  border: 3px solid #86603c;
  border-radius: 50%;
  box-shadow: inset 6px 8px 14px #10282460, 3px 5px 10px #0008;
}

.pot-celadon { width: 2.6rem; background: #a6cdb7; }
.pot-ivory { width: 3.8rem; background: #e9dfc6; }
.pot-sky { width: 5.2rem; background: #a5cad8; }

/* The stage */

.stage {
  position: relative;
  display: grid;
  grid-area: stage;
  place-items: center;
  container-type: size;
  overflow: hidden;
  background: radial-gradient(circle at 35% 30%, #332a21, #15120f 75%);
}

#glass {
  position: absolute;
  width: 100%;
  height: 100%;
  outline-offset: -2px;
  touch-action: none;
  cursor: grab;
  animation: cool 1.6s ease-out;
}

#glass.lit { cursor: pointer; }

.plan { position: absolute; top: 0.75rem; right: 0.75rem; width: 15cqmin; overflow: visible; pointer-events: none; }
.plan * { fill: none; stroke-width: 1.5; vector-effect: non-scaling-stroke; }
.plan .plan-bowl { fill: #15120fc0; stroke: #86603c; }
.plan .plan-lens { fill: #ffffff18; stroke: var(--cream); stroke-width: 1; }
.plan .plan-pin { fill: #e5604b; }
.plan polyline { stroke: var(--gold); }

.tags { position: absolute; width: 100%; height: 100%; pointer-events: none; }
.tags line { stroke: #1c1814; stroke-width: 1.5; }
.tags rect { fill: #1c1814; }
.tags text { fill: var(--cream); font: italic 16px Georgia, serif; text-anchor: middle; dominant-baseline: central; }
.tag-pick text { fill: #ffb3a4; }
.tag-first text { fill: #ffc83d; }

.ember {
  display: grid;
  place-items: center;
  width: 88cqmin;
  aspect-ratio: 1;
  border-radius: 50%;
  background: radial-gradient(closest-side, #ffd27a, #f5862b 65%, #a82c0c);
  box-shadow: 0 0 12cqmin #e2541680;
  color: #4a1704;
  font: italic 1.5rem var(--font-heading);
  animation: breathe 1.2s ease-in-out infinite alternate;
}

@keyframes breathe {
  to { opacity: 0.8; }
}

@keyframes cool {
  from { filter: sepia(1) saturate(5) hue-rotate(-22deg) blur(5px); }
}

.magnification {
  position: absolute;
  top: 1rem;
  left: 1.25rem;
  font: 1.25rem var(--font-heading);
  text-shadow: 0 1px 4px #000;
  pointer-events: none;
}

@media (prefers-reduced-motion: reduce) {
  #glass, .ember { animation: none; }
}

/* On a phone the panel goes under the bowl, at a fixed height so that the bowl stays still. */
@media (max-aspect-ratio: 1) {
  main { grid-template: "header" auto "stage" minmax(0, 1fr) "panel" min(20rem, 42dvh) / minmax(0, 1fr); }
}

@media (max-height: 500px) and (orientation: landscape) {
  main { grid-template-columns: 20rem minmax(0, 1fr); }
}

@media (max-aspect-ratio: 1), (max-height: 500px) {
  main > header { align-items: center; padding: 0.5rem 0.5rem 0.5rem 1rem; }
  .start-over { position: static; padding-inline: 0.4rem; }
  h1 { font-size: 1.4rem; }
  h2 { font-size: 1.2rem; }
  hgroup p { font-size: 0.85rem; }
  .panel { gap: 0.5rem; padding: 0.75rem 1rem; }
  .panel section, .panel .welcome { justify-content: space-between; gap: 0.5rem; }
  .plan { top: 0.25rem; right: 0.25rem; width: 14cqmin; }
  .magnification { top: 0.4rem; left: 0.75rem; font-size: 1rem; }
  .lede { font-size: 1.05rem; }
  .tee { width: 5.5rem; }
  .finish { grid-template-columns: auto minmax(0, 1fr); gap: 0.4rem 0.6rem; align-items: end; }
  .finish .tee { display: block; grid-row: span 2; }
  .finish button { padding-inline: 0.4rem; white-space: normal; }
  .note { min-height: 4.75rem; }
  .note h2 + p { margin-top: 0.15rem; font-size: 0.85rem; }
  .score { padding: 0.25rem 0; }
  .score div { display: flex; align-items: baseline; justify-content: center; gap: 0.4rem; }
  .score dd, .chain li, .gauges { font-size: 1rem; }
}

@media (max-aspect-ratio: 1), (max-height: 680px) {
  .reminders { display: none; }
}
