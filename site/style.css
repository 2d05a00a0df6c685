@import "stet/look";
@palette { color: #f2b441; gray: warm }

:root { --radius: 10px; --font-heading: "Iowan Old Style", Palatino, Georgia, serif; }
html, body { margin: 0; background: #17120e; }

main { display: grid; grid-template: minmax(0, 1fr) / minmax(0, 1fr) min(22.5rem, 42%); height: 100dvh; }

.dairy { position: relative; container-type: inline-size; }
.pot-frame { position: absolute; width: 100%; height: 100%; }
.dairy canvas { position: absolute; width: 100%; height: 100%; touch-action: none; cursor: crosshair; }
.dairy .alert { position: absolute; inset: 40% 2rem auto; }

.tools {
  position: absolute;
  inset: auto 0 0.75rem;
  display: flex;
  gap: 0.25rem;
  width: fit-content;
  margin: auto;
  padding: 0.3rem;
  border-radius: 14px;
  background: #17120ee0;
  box-shadow: 0 4px 18px #0008;
}
.tools button { min-height: 2.6rem; border: 0; background: none; box-shadow: none; }
.tools button:hover:enabled { background: #ffffff18; }
.tools button[aria-pressed="true"]:enabled { background: #f2b441; color: #241705; }

.dial { display: flex; align-items: center; gap: 0.5rem; padding-inline: 0.7rem; font-weight: 500; white-space: nowrap; font-variant-numeric: tabular-nums; }
.dial span { display: flex; align-items: center; gap: 0.3rem; }
.dial input { flex: 1; width: 8rem; min-width: 0; height: 2rem; min-height: 0; margin: 0; touch-action: none; }
.dial:has(:disabled) span { opacity: 0.5; }
.dial.out-of-reach input { pointer-events: none; }

/* A button's tooltip lies over the pot, so presses go through it. With no room there, it would flip on to the dial. */
.floating-panel { pointer-events: none; }
.floating-panel[data-side="bottom"] { visibility: hidden; }

.notebook {
  display: flex;
  flex-direction: column;
  gap: 1.1rem;
  padding: 1.25rem 1.4rem;
  overflow-y: auto;
  color: #f4ead6;
  background: linear-gradient(#251c14, #17120e);
  border-left: 1px solid #46341f;
  font-variant-numeric: tabular-nums;
}
.notebook > * { flex: none; }
.notebook :is(h1, h2, p, dl, dd) { margin: 0; }
.notebook h1 { font-size: 1.9rem; font-weight: 500; font-style: italic; }

.stage { min-height: 7.2rem; padding: 0.8rem 1rem; border-radius: var(--radius); color: #3a2a14; background: #f6ecd4; }
.stage h2 { margin-bottom: 0.25rem; font: 600 1.4rem var(--font-heading); color: inherit; }
.stage:has(.yield) { background: #f2b441; transition: background 0.6s; }

.protein { --solid: #fff3d6; }
.fat { --solid: #ffbe2e; }
.ends { display: flex; justify-content: space-between; align-items: baseline; }
.ends span, .gauges dt { font-size: 0.82rem; color: #c9b99c; }
.bar { height: 0.8rem; margin: 0.25rem 0; overflow: hidden; border-radius: 1rem; background: #55703c; }
.bar div { height: 100%; background: var(--solid); transition: width 0.2s linear; }

.gauges { display: flex; flex-wrap: wrap; justify-content: space-between; gap: 0.3rem 0.5rem; }
.gauges dd { font: 1.5rem var(--font-heading); }

.thought { margin: 0; padding-left: 0.8rem; border-left: 2px solid #f2b441; }
.thought q { font: italic 1.05rem/1.35 var(--font-heading); }
.thought figcaption { margin-top: 0.3rem; font-size: 0.82rem; color: #c9b99c; }

/* Five columns, and a scroll bar beside them, need most of the notebook's margins. */
.batches { max-height: 18rem; margin-inline: -1.2rem; padding-inline: 0.2rem; }
.batches :is(th, td) { padding-inline: 0.2rem; font-size: 0.76rem; white-space: nowrap; }

/* A batch's number keeps to the left, away from its cheese's name. */
.batches :is(th, td):first-child { text-align: start; }
.batches th:first-child button { flex-direction: row; }

/* In a tall window, the notebook goes under the pot. */
@media (max-aspect-ratio: 1) {
  main { grid-template: min(62dvh, 112vw) minmax(0, 1fr) / minmax(0, 1fr); }
  .notebook { gap: 0.7rem; padding: 0.8rem 1rem; border-left: 0; }
  .notebook h1 { order: 1; }
  .stage { min-height: 6.4rem; }
  .batches { margin-inline: -0.9rem; }
}

/* The dial takes a row of its own. The top 88.6% of the pot's frame, down to the burner, stays clear. */
@container (max-width: 50rem) {
  .pot-frame { height: min(100%, (100% - 6.2rem) / 0.886); }
  .tools { display: grid; grid-template-columns: repeat(6, auto); row-gap: 0; }
  .dial { grid-column: 1 / -1; }
}

@container (max-width: 520px) {
  .tools { bottom: 0.4rem; gap: 0; }
  .tools button { flex-direction: column; gap: 0; padding: 0.2rem 0.65rem; font-size: 0.75rem; }
  .dial { font-size: 0.75rem; }
}
