p, h2, ol, li { margin: 0 }
h2 { color: var(--pine); font: italic 700 1.4rem/1.15 var(--font-heading) }

.tour-total { display: grid; gap: 2px; padding: 10px 14px; border-radius: 12px; background: #ecd2f2 }
.so-far { display: flex; justify-content: space-between; align-items: center; font-size: 1.2rem }
.new-marks { font-size: 0.8rem }

.next-pass { display: grid; gap: 8px }
.chart { display: flex; padding: 8px 0 }
.water { display: flex; align-items: center; gap: 6px }
.stragglers { display: flex; flex-wrap: wrap; gap: 5px; padding: 0; list-style: none; font-size: 0.8rem }
.stragglers li { display: flex; align-items: center; gap: 5px; padding: 2px 8px; border-radius: 1em; background: #eee2c4 }
.stragglers .fed-up { background: #ffd0c4 }
.next-pass .row { margin-top: 4px }

.ending { display: grid; justify-items: center; gap: 6px; padding: 16px; border-radius: 12px; background: #e4dac4; text-align: center }
.ending h2 { font-size: 2rem }
.ending > :global(svg) { color: #b04a12; font-size: 3.2rem }

/* A string of bunting hangs over a sunset. */
.home { position: relative; padding-top: 40px; background: linear-gradient(#ffe9a8, #ffc08a) }
.home::before {
  content: "";
  position: absolute;
  inset: 0 0 auto;
  height: 28px;
  border-radius: 12px 12px 0 0;
  background: repeating-linear-gradient(90deg, #e8503a 0 28px, #3f86d8 0 56px, #22b3a4 0 84px);
  mask: conic-gradient(from -26.5deg at 50% 100%, black 53deg, transparent 0) 0 0 / 28px 100%;
}

.passes :global(:is(table, th, td)) { background: none; box-shadow: none }
.passes :global(:is(th, td)) { padding: 5px 2px; white-space: normal }
.earned { display: flex; gap: 3px; font-size: 0.75rem }
