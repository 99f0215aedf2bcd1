#tour {
  display: grid;
  grid-template-columns: minmax(0, 1fr);
  align-content: start;
  gap: 4px;
  padding: 9px 14px 12px;
  border-radius: 12px;
  background: #ecd2f2;
  box-shadow: 0 3px rgb(51 41 28 / 0.3);
}
b { font-size: 1.1rem }
small, label { color: inherit; font-size: 0.78rem }
[role="alert"] { color: #9c1f1a; font-weight: 700 }
.new-tour { display: flex; align-items: center; gap: 8px }
.new-tour label { flex: 0 1 auto; font-weight: 700; line-height: 1.15 }
.new-tour input { flex: 1 0 88px; width: 0; font-size: 16px }
.new-tour button { flex: none; background: var(--pine); color: var(--cream) }
input, button { min-height: 40px }
#carry-on { display: grid; gap: 0; justify-items: center; width: 100%; height: auto; padding-block: 4px; line-height: 1.25 }
.best-tour { font-weight: 700 }

@media (height < 780px) and (width < 760px), (height < 680px) {
  #tour { gap: 3px; padding: 5px 10px 7px }
  b { font-size: 1rem }
  small, label { font-size: 0.72rem }
}
