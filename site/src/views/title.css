.title {
  position: absolute;
  inset: auto 3vw 4vh auto;
  display: grid;
  gap: 9px;
  width: min(480px, 94vw);
  max-height: 92%;
  padding: 22px 24px 26px;
  overflow: auto;
  border-radius: 20px;
  background: var(--cream);
  box-shadow: 0 14px 40px rgb(20 40 30 / 0.4);
}
h1 { margin: 0; color: var(--pine); font: italic 700 3.7rem/0.95 var(--font-heading) }
h1 span { display: block; color: #c8571b; font-size: 0.45em }
p { margin: 0 0 6px }

.choices, .classics { display: grid; gap: inherit }
.route {
  display: grid;
  grid-template-columns: 1fr auto;
  align-items: center;
  gap: 2px 10px;
  padding: 9px 14px;
  border-radius: 12px;
  box-shadow: 0 3px rgb(51 41 28 / 0.3);
  text-align: start;
}
.route:hover { filter: brightness(1.05) }
.route b { font-size: 1.1rem }
.route small { color: inherit; font-size: 0.78rem }
#meadow { background: #bfe494 }
#forest { background: #f7cf7c }
#glacier { background: #c4e0f5 }
.earned { display: flex; gap: 3px; font-size: 0.75rem }
.best { text-align: end }

@media (width < 760px), (height < 560px) {
  .title { bottom: 3vw; padding: 14px 16px 18px; font-size: 0.86rem }
  h1 { font-size: 2.3rem }
  h1 span { display: inline; font-size: 1em }
}

/* In a short window, everything is squeezed so that all four choices show at once. */
@media (height < 780px) and (width < 760px), (height < 680px) {
  .title { bottom: 6px; gap: 6px; max-height: calc(100% - 12px); padding: 10px 12px 13px; font-size: 0.75rem; line-height: 1.25 }
  h1 { font-size: 1.9rem }
  h1 span { display: inline; font-size: 1em }
  p { max-width: none; margin: 0 }
  .route { gap: 0 6px; padding: 4px 10px; line-height: 1.2 }
  .route b { font-size: 1rem }
  .route small { font-size: 0.72rem }
}

@media (height < 680px) and (width >= 540px) {
  .title { width: min(700px, 94vw) }
  .choices { grid-template-columns: repeat(2, minmax(0, 1fr)) }
}
