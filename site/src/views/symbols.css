.sticker {
  flex: none;
  display: grid;
  place-content: center;
  width: 2em;
  height: 2em;
  border: 2px solid white;
  border-radius: 50%;
  box-shadow: 0 1px 3px rgb(0 0 0 / 0.4);
  color: white;
  rotate: -8deg;
}
.courtesy { background: #d9417c }
.daylight { background: #e26a1b }
.intact { background: #2f7fd8 }
.missing { border: 1px dashed; background: none; box-shadow: none; color: rgb(51 41 28 / 0.45); rotate: none }
