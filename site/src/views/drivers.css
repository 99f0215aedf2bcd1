.drivers { display: flex; gap: 10px; height: 58px }

.clear-road {
  flex: none;
  display: grid;
  place-content: center;
  width: 104px;
  margin: 0;
  border-radius: 10px;
  background: var(--mint);
  color: var(--ink);
  text-align: center;
  line-height: 1.1;
}
.clear-road small { color: inherit; font-size: 0.72rem }
.clear-road strong { font-size: 1.6rem; font-weight: 800; font-variant-numeric: tabular-nums }

.line { --narrowest: 112px; --gap: 8px; flex: 1; display: flex; gap: var(--gap); min-width: 0 }
ol {
  flex: 1;
  display: flex;
  gap: inherit;
  margin: 0;
  padding: 0;
  list-style: none;
  overflow: auto hidden;
  scroll-snap-type: x mandatory;
  scrollbar-width: none;
  outline: none;
}
li { flex: 0 1 250px; min-width: var(--narrowest); margin: 0; container-type: inline-size; scroll-snap-align: start }
.nobody { flex: 1; align-self: center; color: var(--faint); font-style: italic }

/* A crowded row is a whole number of cards wide, and leaves 40 px or more for the count. */
.crowded ol { flex: 0 0 calc(round(down, 100% - 40px, var(--narrowest) + var(--gap)) - var(--gap)) }
.more { flex: 1; border-radius: 10px; background: #245152; color: var(--cream); font-weight: 700; text-align: center }

.driver {
  position: relative;
  display: grid;
  grid-template-columns: minmax(0, 1fr) auto;
  align-items: center;
  gap: 0 8px;
  width: 100%;
  height: 100%;
  padding: 5px 9px 9px;
  overflow: hidden;
  border-radius: 10px;
  background: var(--cream);
  color: var(--ink);
  text-align: start;
  white-space: nowrap;
  outline-offset: -3px;
}
.driver:hover { background: white }
.who { display: flex; align-items: center; gap: 5px }
.who :global(svg), .who kbd { flex: none }
.driver :is(b, small) { overflow: hidden; text-overflow: ellipsis }
.driver small { font-size: 0.72rem }
.mood { display: flex; justify-self: end }
.need { min-width: 3.7em; padding: 0 6px; border-radius: 1em; background: #e6dcc3; font-weight: 700; text-align: center }
.has-room .need { background: var(--green); color: white }
.out-of-reach .need { background: #4d4a55; color: white }
.going .need { background: var(--yellow) }
.driver.fed-up { background: #ffd0c4 }
.patience { position: absolute; inset: auto auto 0 0; height: 5px; background: var(--orange) }

/* A narrow card gives up its errand, and its figure moves there. */
@container (width < 200px) {
  .driver { gap: 0 4px; padding-inline: 6px }
  .who { grid-column: span 2; gap: 4px; font-size: 0.8rem }
  .need { justify-self: start }
  .driver small { display: none }
}

@media (width < 760px), (height < 560px) {
  .drivers { height: 46px; gap: 6px }
  .clear-road { width: 74px }
  .clear-road strong { font-size: 1.2rem }
  .line { --narrowest: 47px; --gap: 4px }
  li { flex-basis: 120px }
  .driver { display: flex; justify-content: center }
  .who { font-size: inherit }
  .driver :is(small, b), .mood { display: none }

  /* Here the figure goes under the kind. */
  @container (width < 116px) {
    .driver { flex-direction: column; gap: 1px; padding: 1px 1px 6px }
    .need { min-width: 0; padding: 0 4cqw; font-size: min(0.9rem, 24cqw); line-height: 1.3 }
  }
}
