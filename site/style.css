@import "stet/look";

@palette { color: #5cc8f0 }

:root {
  --night: #050914;
  --ice: #e9f1f7;
  --water: #5cc8f0;
  --rust: #e8925a;
  --faint: #a3b4cc;
}

html, body { height: 100%; margin: 0; overflow: hidden; background: var(--night); }
main { color: var(--ice); font-variant-numeric: tabular-nums; }
p { margin: 0; }

canvas {
  position: fixed;
  inset: 0;
  width: 100%;
  height: 100%;
  cursor: crosshair;
  touch-action: none;
}

canvas:focus-visible { outline: 1px solid #5cc8f088; outline-offset: -1px; }

.masthead {
  position: fixed;
  top: 4vh;
  left: max(1rem, 3vw);
  display: grid;
  gap: 0.35rem;
  max-width: 52vw;
  text-shadow: 0 0 3px var(--night), 0 0 5px var(--night), 0 0 8px var(--night);
  pointer-events: none;
  user-select: none;
}

.masthead h1 { margin: 0; font: 400 clamp(1.4rem, 5vmin, 3rem) / 1.1 Georgia, serif; }
.report { color: var(--water); }
.hint { color: var(--faint); }

.console {
  position: fixed;
  inset: auto 0 1rem;
  display: grid;
  grid-template-columns: repeat(4, auto);
  align-items: center;
  gap: 0 1.2rem;
  width: fit-content;
  margin: auto;
  padding: 0.5rem 0.75rem;
  border-radius: 1rem;
  background: #0a1224f4;
  box-shadow: 0 4px 24px #05091466;
  font-size: 0.8rem;
  white-space: nowrap;
}

.dial { width: 3.5rem; fill: none; stroke-width: 2; stroke-linecap: round; }
.dial .orbit { stroke: #ffffff22; }
.dial .hour { stroke: var(--rust); }
.dial ellipse { fill: var(--ice); }
.dial path { stroke: var(--water); }

.tide, .time { gap: 0.2rem; font: inherit; }
.tide { width: 10rem; }
.time { flex: 1; }
:is(.tide, .time) span { display: flex; justify-content: space-between; }
:is(.tide, .time) input { width: 100%; height: 1.25rem; min-height: 0; margin: 0; }

.past { grid-column: 1 / -1; contain: inline-size; display: flex; align-items: center; gap: 0.3rem 0.75rem; padding: 0.2rem 0.25rem 0.5rem; }
.past button { font-size: inherit; }
.past p { color: var(--faint); }

/* Clear trace turns up on the left, so that a double click on Go on doesn't reach it. */
.past .primary { margin-left: auto; }

.balance { min-width: 15.5rem; color: var(--faint); }
.balance .ice { color: var(--ice); }
.balance .water { color: var(--water); }
.bar { height: 0.4rem; margin: 0.62rem 0 0.43rem; overflow: hidden; border-radius: 1rem; background: #1f86c4; }
.bar div { height: 100%; background: var(--ice); }

.switches { display: flex; gap: 0.15rem; }
.switches button { flex-direction: column; gap: 0.2rem; min-width: 3rem; height: auto; padding: 0.45rem 0.3rem; font-size: 0.7rem; color: var(--faint); }
.switches button[aria-pressed="true"] { color: var(--water); background: #5cc8f022; }
.switches svg { width: 1.1rem; height: 1.1rem; }

.about { width: min(36rem, 100vw - 2rem); max-width: none; background: #0d172d; font-size: 0.9rem; white-space: normal; }
.about p { color: inherit; }
.about dl { display: block; columns: 2; }
.about h2 { font: 400 1.6rem Georgia, serif; outline: none; }
.about > * { margin-block: 0 0.7rem; }

@media (max-width: 940px) {
  .console { grid-template-columns: auto 1fr; gap: 0.1rem 0.9rem; bottom: 0.5rem; }
  .past { flex-wrap: wrap; padding-block: 0 0.2rem; }
  .time { flex-basis: 100%; }
  .dial { grid-row: span 2; }
  .tide { width: auto; }
  .balance { min-width: 0; }
  .switches { grid-column: span 2; justify-content: space-around; }
}

@media (max-width: 600px) {
  .masthead { top: 1rem; max-width: calc(100vw - 2rem); font-size: 0.8rem; }
  .switches { gap: 0; }
  .switches button { min-width: 2.75rem; padding-inline: 0.15rem; }
}

/* A phone that's held sideways has no height to spare. */
@media (640px <= width <= 940px) and (height <= 500px) {
  .console { grid-template-columns: auto 1fr auto; width: min(44rem, 100vw - 1rem); padding-block: 0.35rem; }
  .past { flex-wrap: nowrap; }
  .time { flex-basis: 0; }
  .balance { order: 1; }
  .bar { margin-block: 0.2rem; }
  .switches { grid-area: span 2 / span 1; gap: 0; }
  .switches button { min-width: 2.75rem; padding-inline: 0.15rem; }
}
