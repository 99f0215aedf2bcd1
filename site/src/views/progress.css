.progress {
  flex: 0 1 560px;
  display: flex;
  align-items: center;
  gap: 14px;
  margin-right: auto;
  padding: 4px 10px;
  border-radius: 12px;
  background: rgb(255 246 224 / 0.92);
}
p { display: grid; min-width: 3.4em; margin: 0; line-height: 1.15; text-align: center; white-space: nowrap }
small { font-size: 0.68rem }

.map { position: relative; flex: 1; display: flex; height: 9px }
.leg { flex-basis: 0; clip-path: inset(0 1px round 3px) }
.gentle { background: #6fbf73 }
.steady { background: #e9bd3f }
.steep { background: #e2653f }
.cobbles { background-image: repeating-linear-gradient(90deg, transparent 0 3px, rgb(0 0 0 / 0.4) 3px 5px) }

.mark {
  position: absolute;
  top: 50%;
  display: grid;
  place-content: center;
  width: 1.6em;
  height: 1.6em;
  border-radius: 50%;
  color: white;
  font-weight: 700;
  translate: -50% -50%;
}
.stop { background: #2563c9; font-size: 0.7rem }
.you { background: var(--pine); font-size: 0.9rem }

/* In a narrow window the map has a row to itself, and its turnouts stand above the road. */
@media (width < 560px) {
  .progress { display: grid; grid-template-columns: auto auto; gap: 0; height: 44px; padding: 2px 8px 5px }
  p { display: flex; align-items: baseline; gap: 3px; line-height: 15px }
  b { font-size: 0.85rem }
  .sunset { justify-content: end }
  .map { grid-area: 2 / span 2; height: 7px; margin-top: 15px }
  .mark { width: 15px; height: 15px; font-size: 10px }
  .stop { top: -7.5px }
  .stop :global(svg) { fill: currentColor }
  .you { width: 14px; height: 14px }
}
