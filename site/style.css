@import "stet/look";

@palette { color: #2fc7b4; gray: warm }

:root {
  --radius: 0.75rem;
  --font-heading: "Iowan Old Style", Palatino, Georgia, serif;
  --edge: clamp(0.5rem, 1.4vmin, 1rem);
  --cream: #fff1dc;
  --ink: #2c1214;
  --counted: #6ff5df;
  --tool-count: 7;
  --tool-size: 2rem;
}

/* The look makes buttons larger on a touch screen. */
@media (pointer: coarse) { :root { --tool-size: 2.75rem; } }

html, body { height: 100%; margin: 0; overflow: hidden; background: #c9773c; }

canvas {
  position: fixed;
  inset: 0;
  width: 100%;
  height: 100%;
  cursor: crosshair;
  touch-action: none;
  outline: none;
}

canvas.near-buttons { cursor: default; }

/* The slope may be all that's on the screen, so it lets the browser pinch back out and pan. */
canvas.zoomed-in { touch-action: manipulation; }

/* Presses go through a panel to the canvas, apart from those on its buttons. If it has any buttons,
   presses.stet makes no roll of the presses on it or near it. */
.panel {
  margin: 0;
  padding: 0.5rem 0.9rem;
  border-radius: var(--radius);
  color: var(--cream);
  background: rgb(44 18 20 / 0.76);
  font-variant-numeric: tabular-nums;
  pointer-events: none;
  user-select: none;
}

.panel p { margin: 0; }
.panel button { pointer-events: auto; }

.scoreboard {
  position: fixed;
  top: var(--edge);
  left: var(--edge);
  display: flex;
  flex-wrap: wrap;
  align-items: center;
  gap: 0.1rem 1.3rem;
  max-width: calc(100vw - var(--tool-count) * var(--tool-size) - 3 * var(--edge) - 0.4rem);
  transition: opacity 0.15s, background-color 0.15s;
}

.scoreboard.faded { background: transparent; opacity: 0.5; text-shadow: 0 0 2px black; }

.scoreboard h2 { margin: 0; font: 600 1.2rem var(--font-heading); color: inherit; }
.stones { display: flex; align-items: center; gap: 0.25rem; }
.pip { width: 0.8rem; height: 0.8rem; border: 1.5px dashed var(--cream); border-radius: 50%; }
.pip:last-of-type { margin-right: 0.25rem; }
.pip.bare { border: none; background: var(--counted); box-shadow: 0 0 0.5rem var(--counted); }

/* Marks have corners, since a ring means a stone, and are both light and dark, to show by day and
   by night. A number hangs on a thread, which leaves a hollow mark nearby in sight. */
.marks { position: fixed; inset: 0; overflow: hidden; pointer-events: none; user-select: none; }
.marks div { position: absolute; translate: -50% -50%; }

.hollow {
  width: 9px;
  height: 9px;
  rotate: 45deg;
  border: 1px solid var(--cream);
  box-shadow: 0 0 0 1px var(--ink), inset 0 0 0 1px var(--ink);
  opacity: 0.7;
}

.numbered { width: 4px; height: 4px; filter: drop-shadow(0 0 1px var(--ink)); }
.numbered, .numbered > * { background: var(--cream); }

/* labels.stet places the thread and the number, from the middle of the mark. */
.numbered > * { position: absolute; margin: 2px; }
.numbered b { color: var(--ink); font: 700 11px / 13px var(--font-sans); text-align: center; }

.toolbar { position: fixed; top: var(--edge); right: var(--edge); display: flex; padding: 0.2rem; }
.toolbar button { color: inherit; }
.toolbar [aria-pressed="true"] { color: var(--counted); }

dialog h2 { font: 600 1.4rem var(--font-heading); outline: none; }
.dunes { display: grid; grid-template-columns: repeat(auto-fill, minmax(11rem, 1fr)); gap: 0.5rem; }
.dunes button { flex-direction: column; align-items: start; gap: 0; height: auto; padding: 0.6rem 0.8rem; }
.dunes .parred { border-color: var(--counted); }

.ledger {
  position: fixed;
  bottom: var(--edge);
  left: var(--edge);
  display: grid;
  grid-template-columns: auto auto;
  gap: 0 0.7rem;
  font-size: 0.75rem;
  line-height: 1.35;
}

.ledger dt, .ledger dd { margin: 0; color: inherit; font: inherit; }
.ledger dd { text-align: right; }
.ledger dd:last-child { box-shadow: 0 -1px rgb(255 241 220 / 0.5); }

.message {
  position: fixed;
  inset: auto 10.5rem var(--edge);
  display: flex;
  justify-content: center;
  text-align: center;
  pointer-events: none;
}

.won, .watching { display: flex; align-items: center; gap: 1rem; }
.won small { display: block; color: inherit; }
.won strong { font: 600 1.2rem var(--font-heading); color: var(--counted); }

/* On a phone there's only just room for this below the lowest stone. */
.watching { gap: 0.6rem; padding: 0.25rem 0.35rem 0.25rem 0.7rem; line-height: 1.25; }
.watching button { flex: none; }

@media (max-width: 760px) {
  .scoreboard { font-size: 0.8rem; }
  .scoreboard h2 { font-size: 1rem; }
  .ledger { display: none; }
  .message { inset-inline: var(--edge); font-size: 0.85rem; }
}

/* With the dune on its side, the pan is along the right edge, and the buttons lie over that. */
@media (max-width: 760px) and (orientation: portrait) {
  .toolbar { flex-direction: column; }
  .scoreboard { flex-direction: column; align-items: start; max-width: none; }
}

/* In a low window a row of buttons would lie along the crest, so they stand at the side. */
@media (orientation: landscape) and (max-height: 420px),
  (orientation: landscape) and (max-height: 500px) and (pointer: coarse) {
  .toolbar { flex-direction: column; }
  .toolbar button { min-height: min(var(--tool-size), (100dvh - 1.5rem) / var(--tool-count)); }
  .scoreboard { max-width: calc(100vw - var(--tool-size) - 2rem); }
  @media (max-width: 760px) { .message { right: calc(var(--tool-size) + 1.5rem); } }
}
