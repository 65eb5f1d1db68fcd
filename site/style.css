@import "stet/look";

@palette { color: #d9a441; gray: warm }

:root {
  --font-heading: "Iowan Old Style", "Palatino Linotype", Palatino, Georgia, serif;
  --radius: 8px;
  --gold: #f0c260;
  --cream: #f1e8d6;
  --faded: #b3a791;
  --line: #3a3229;
}

main {
  display: grid;
  grid-template: minmax(0, 1fr) / 23rem minmax(0, 1fr);
  height: 100dvh;
  background: #15120f;
  color: var(--cream);
}

/* The panel */

.panel {
  display: flex;
  flex-direction: column;
  gap: 1.25rem;
  padding: 1.75rem;
  overflow-y: auto;
  border-right: 1px solid var(--line);
  background: #1c1814;
}

.panel section { display: flex; flex: 1; flex-direction: column; gap: 1rem; }
.panel :is(h1, h2, p, figure, ol, dl) { margin: 0; }
.panel strong { color: var(--gold); font-weight: inherit; }
.panel button { flex-shrink: 0; }
.panel button.primary { min-height: 2.75rem; }

h1 { font-size: 2rem; font-weight: 400; white-space: nowrap; }
h2 { font-size: 1.3rem; font-weight: 400; }

.panel .welcome { justify-content: safe center; gap: 1.75rem; }
.lede { font: 1.3rem / 1.45 var(--font-heading); }

.lesson { display: flex; align-items: center; gap: 1rem; }
.lesson svg { flex: none; width: 6.5rem; }
.lesson rect { fill: #a6cdb7; }
.lesson path { fill: none; stroke: #4b382b; stroke-width: 2; }
.lesson text { fill: #23352d; font: italic 15px var(--font-heading); }
.lesson figcaption { color: var(--faded); font-size: 0.875rem; }

/* The stage */

.stage {
  position: relative;
  display: grid;
  place-items: center;
  container-type: size;
  overflow: hidden;
  background: radial-gradient(circle at 35% 30%, #332a21, #15120f 75%);
}

#glass {
  position: absolute;
  width: 100%;
  height: 100%;
  outline-offset: -2px;
  touch-action: none;
  cursor: grab;
  animation: cool 1.6s ease-out;
}

.ember {
  display: grid;
  place-items: center;
  width: 88cqmin;
  aspect-ratio: 1;
  border-radius: 50%;
  background: radial-gradient(closest-side, #ffd27a, #f5862b 65%, #a82c0c);
  box-shadow: 0 0 12cqmin #e2541680;
  color: #4a1704;
  font: italic 1.5rem var(--font-heading);
}

@keyframes cool {
  from { filter: sepia(1) saturate(5) hue-rotate(-22deg) blur(5px); }
}

.magnification {
  position: absolute;
  top: 1rem;
  left: 1.25rem;
  font: 1.25rem var(--font-heading);
  text-shadow: 0 1px 4px #000;
  pointer-events: none;
}

@media (prefers-reduced-motion: reduce) {
  #glass { animation: none; }
}
