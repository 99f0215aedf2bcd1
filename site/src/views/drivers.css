.drivers { display: flex; gap: 10px; height: 58px }

.clear-road {
  flex: none;
  display: grid;
  place-content: center;
  width: 104px;
  margin: 0;
  border-radius: 10px;
  background: var(--mint);
  color: var(--ink);
  text-align: center;
  line-height: 1.1;
}
.clear-road small { color: inherit; font-size: 0.72rem }
.clear-road strong { font-size: 1.6rem; font-weight: 800; font-variant-numeric: tabular-nums }

ol {
  flex: 1;
  display: flex;
  gap: 8px;
  margin: 0;
  padding: 0;
  list-style: none;
  overflow: auto hidden;
  scrollbar-width: thin;
  outline: none;
}
li { flex: none; margin: 0 }
.nobody { flex: 1; align-self: center; color: var(--faint); font-style: italic }

.driver {
  position: relative;
  display: grid;
  grid-template-columns: 1fr auto;
  align-items: center;
  gap: 0 8px;
  height: 100%;
  padding: 5px 9px 9px;
  overflow: hidden;
  border-radius: 10px;
  background: var(--cream);
  color: var(--ink);
  text-align: start;
  white-space: nowrap;
  outline-offset: -3px;
}
.driver:hover { background: white }
.who { display: flex; align-items: center; gap: 5px }
.driver small { font-size: 0.72rem }
.mood { display: flex; justify-self: end }
.need { min-width: 3.7em; padding: 0 6px; border-radius: 1em; background: #e6dcc3; font-weight: 700; text-align: center }
.has-room .need { background: var(--green); color: white }
.out-of-reach .need { background: #4d4a55; color: white }
.going .need { background: var(--yellow) }
.driver.fed-up { background: #ffd0c4 }
.patience { position: absolute; inset: auto auto 0 0; height: 5px; background: var(--orange) }

@media (width < 760px), (height < 560px) {
  .drivers { height: 46px; gap: 6px }
  .clear-road { width: 74px }
  .clear-road strong { font-size: 1.2rem }
  .driver { gap: 4px }
  .driver :is(small, b), .mood { display: none }
}
