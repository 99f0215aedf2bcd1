.summit {
  position: absolute;
  inset: 2vh 2vh 2vh auto;
  display: grid;
  align-content: start;
  gap: 16px;
  width: min(600px, 100% - 4vh);
  padding: 24px;
  overflow: auto;
  border-radius: 20px;
  background: var(--cream);
  box-shadow: 0 14px 40px rgb(20 40 30 / 0.4);
  outline: none;
  animation: arrive 1s -0.5s backwards;
}

/* It waits at the start of its arrival until the page's clock lets it go, and then fades in from
   halfway. The wait is `infinite` since a test skips to the end of any other animation. It isn't
   hidden by `visibility`, which would keep it from taking the focus. */
.held { animation: arrive 1s infinite paused }
@keyframes arrive { from, 50% { opacity: 0; pointer-events: none } }

p, dl, ul, h1, h2, li { margin: 0 }
ul { padding: 0; list-style: none }
h1 { color: var(--pine); font: italic 700 2.3rem/1.15 var(--font-heading) }
h2 { color: var(--pine); font: italic 700 1.4rem var(--font-heading) }
small { color: #6b5c45; font-size: 0.75rem }
.arrival { color: #b04a12; font-weight: 700 }

.results, .notes { display: grid; grid-template-columns: repeat(auto-fit, minmax(230px, 1fr)); gap: 14px }
.results { column-gap: 30px }
.points { display: block }
.points div { display: flex; justify-content: space-between; padding: 2px 0 }
dt, dd { margin: 0; color: inherit; font-size: inherit }
.total { border-top: 2px solid; font-size: 1.2rem; font-weight: 700 }
.stickers { display: grid; gap: 6px }
.stickers li { display: flex; align-items: center; gap: 10px; font-size: 1.3rem }
.stickers p { display: grid; font-size: 0.9rem; line-height: 1.25 }

.note {
  display: flex;
  flex-direction: column;
  padding: 11px 13px;
  border-radius: 4px;
  background: #e2f3c9;
  box-shadow: 0 2px 5px rgb(51 41 28 / 0.25);
  rotate: -0.7deg;
}
.note:nth-child(3n + 2) { rotate: 0.8deg }
.complaint { background: #ffdccf }
.signature { display: flex; align-items: center; gap: 6px }
.stars { margin-left: auto; color: #b0600a }
q { flex: 1; margin: 6px 0; font: italic 1.12rem/1.25 var(--font-heading) }

@media (width < 760px) {
  .summit { padding: 16px }
  h1 { font-size: 1.8rem }
}
