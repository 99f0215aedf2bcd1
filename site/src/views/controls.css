.controls { display: flex; flex-wrap: wrap; gap: inherit }

.panel {
  flex: 4 1 350px;
  display: flex;
  gap: 8px;
  padding: 7px;
  border-radius: 14px;
  background: #245152;
  color: var(--cream);
}
.momentum { --scale: #6f9592, var(--mint) 180deg }
.radiator { flex: 3 1 320px; --scale: #6fb7e8, var(--yellow) 132deg, #ff5a47 0 }
.hot { animation: alarm 0.7s infinite alternate; background: #96281f }

.dial { flex: none; display: grid; place-items: center; width: 84px; line-height: 1.15; white-space: nowrap }
.dial small { color: inherit; font-size: 0.68rem }
.face {
  position: relative;
  width: 64px;
  aspect-ratio: 2;
  border-radius: 40px 40px 0 0;
  background:
    radial-gradient(circle at bottom, var(--pine) 52%, transparent 54%),
    conic-gradient(from -90deg at bottom, var(--scale));
}
.needle {
  position: absolute;
  inset: 2px calc(50% - 1.5px) 0;
  border-radius: 2px;
  background: white;
  transform-origin: bottom;
  transition: rotate 0.3s;
}

.control {
  flex: 1;
  display: grid;
  place-content: center;
  justify-items: center;
  gap: 2px;
  margin-bottom: 3px;
  border-radius: 9px;
  background: var(--cream);
  box-shadow: 0 3px #b3a27c;
  color: var(--ink);
  text-align: center;
  container-type: inline-size;
}
#turnout { flex-grow: 1.5 }
.control b { display: flex; align-items: center; gap: 6px; white-space: nowrap }
.control small { color: inherit; font-size: 0.75rem; line-height: 1.1 }
.control:hover:enabled { filter: brightness(1.05) }
.control:active:enabled { translate: 0 3px; box-shadow: none }
.control:disabled { opacity: 0.55 }
.control.lit { background: var(--yellow) }
#floor-it.lit { opacity: 1 }

/* A narrow control gives up its icon. The turnout's label is the longest. */
@container (width < 11em) {
  #turnout :global(svg) { display: none }
}

@container (width < 7.7em) {
  .control :global(svg) { display: none }
  .control b { font-size: 0.92em; line-height: 1.1 }
}

.cupboards { flex: 2 1 240px; display: flex; gap: 6px; padding: 6px; border-radius: 14px; background: #7a4e2b }

/* Its door and sign are out of the flow, so on a row of its own it would have no height. */
.cupboard { position: relative; flex: 1; min-height: 62px; border-radius: 8px; background: #33200f; color: var(--ink); perspective: 300px }
.cupboard:disabled { opacity: 1 }
.door, .sign { position: absolute; inset: 0 }

/* The sign isn't part of the door, which would squash it as it swung. */
.sign { display: grid; place-content: center; place-items: center; gap: 2px; pointer-events: none }
.sign :is(b, small) { color: inherit; font-size: 0.72rem; line-height: 1.2 }
.shelf { display: flex }
.door {
  border-radius: 8px;
  background: #dba468;
  box-shadow: inset 0 0 0 4px #c68c4f;
  transform-origin: left;
  transition: transform 0.15s, background 0.3s;
}
.is-rattling .door { background: var(--yellow); transform: rotateY(-24deg); animation: rattle 0.12s infinite alternate }
.is-rattling .sign { animation: rattle 0.12s infinite alternate }
.is-open { color: var(--cream); perspective-origin: left }
.is-open .sign { left: 10px }
.is-open .shelf { font-size: 0.82rem }

/* An open door is narrowed, or a wide one would swing out over its neighbors. */
.is-open .door { width: 36px; transform: rotateY(-76deg) }
.is-open:enabled { background: var(--red) }

@keyframes rattle { to { transform: rotateY(-4deg) rotate(1.5deg) } }
@keyframes alarm { to { background: #522f2d } }

@media (prefers-reduced-motion: reduce) {
  .hot, .is-rattling .door, .is-rattling .sign { animation: none }
}

@media (width < 760px), (height < 560px) {
  .panel, .cupboards { gap: 4px; padding: 4px; font-size: 0.82rem }
  .momentum { flex-basis: 240px }
  .radiator { flex-basis: 190px }
  .cupboards { flex-basis: 145px }
  .cupboard { min-height: 44px }
  .dial { width: 62px }
  .face { width: 40px }
  .control small { font-size: 0.68rem }
  .cupboard:not(.is-open) b, kbd { display: none }
  .sign { gap: 0; font-size: 1.2rem }
  .sign :is(b, small) { font-size: 0.62rem; font-weight: 400 }
  .is-open .sign { left: 0 }
  .is-open .door { width: 14px; transform: rotateY(-105deg) }
  .is-open .shelf { flex-wrap: wrap; justify-content: center; max-width: 2.5em }
}

/* A phone on its side has no height to spare for a second row. */
@media (width >= 560px) and (height < 560px) {
  .controls { flex-wrap: nowrap }
  .cupboards { flex-shrink: 0; flex-basis: 136px }
}
