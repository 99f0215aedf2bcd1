@import "stet/look";

@palette { color: #14776e; gray: warm }

:root {
  --font-sans: ui-rounded, system-ui, sans-serif;
  --font-heading: Georgia, "Liberation Serif", serif;
  --radius: 10px;
  --ink: #33291c;
  --cream: #fff6e0;
  --pine: #173b3c;
  --faint: #b4d0c8;
  --mint: #4ee8a0;
  --green: #0b7a4d;
  --yellow: #ffd84a;
  --orange: #f28b3b;
  --red: #c9302a;
}

.game { display: grid; grid-template: minmax(0, 1fr) auto / minmax(0, 1fr); height: 100dvh; color: var(--ink); outline: none }
.stage { position: relative; overflow: hidden }
.stage canvas { position: absolute; inset: 0; width: 100%; height: 100% }
.stage canvas.aiming { cursor: pointer }
.top-bar { position: absolute; inset: 10px 10px auto; display: flex; align-items: center; gap: 6px }
.top-bar button { flex: none; background: var(--pine); color: var(--cream) }
.advice { position: absolute; inset: auto 10px 10px; margin: 0; max-width: none; text-align: end; pointer-events: none }
.advice span {
  display: inline-block;
  padding: 7px 14px;
  border-radius: 12px;
  background: var(--cream);
  box-shadow: 0 3px 10px rgb(0 0 0 / 0.3);
  font: italic 700 1.1rem/1.2 var(--font-heading);
  text-align: start;
}
dialog { background: var(--cream); color: var(--ink) }
.dashboard { display: grid; grid-template-columns: minmax(0, 1fr); gap: 10px; padding: 10px 12px 12px; overflow-x: clip; background: var(--pine) }
.stage canvas, .dashboard { user-select: none; touch-action: manipulation }

.dashboard kbd {
  min-width: 1.5em;
  padding: 0;
  border: 1px solid;
  border-radius: 4px;
  background: none;
  box-shadow: none;
  color: inherit;
  font: 0.68rem/1.4 var(--font-sans);
  text-align: center;
  opacity: 0.7;
}

@media (width < 760px), (height < 560px) {
  .dashboard { gap: 6px; padding: 6px }
  .advice span { max-width: 17em; padding: 5px 10px; font-size: 0.9rem }
}

@media (width < 760px), (hover: none) {
  .dashboard kbd { display: none }
}
