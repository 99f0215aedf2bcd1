.tour-plate {
  position: absolute;
  top: 51px;
  left: 10px;
  display: flex;
  align-items: center;
  gap: 5px;
  height: 20px;
  margin: 0;
  padding: 0 7px;
  border-radius: 8px;
  background: rgb(255 246 224 / 0.92);
  font-size: 0.72rem;
  white-space: nowrap;
  pointer-events: none;
}
.marks { display: inline-flex; gap: 0.2em; vertical-align: middle }
.marks span { display: grid; place-content: center; width: 1.2em; height: 1.2em; border: 1px dashed; border-radius: 50% }
.marks .black { border: none; background: #17130e; color: white }

/* The top bar is taller in a narrow window. */
@media (width < 560px) {
  .tour-plate { top: 56px }
}
