.progress {
  flex: 0 1 560px;
  display: flex;
  align-items: center;
  gap: 14px;
  margin-right: auto;
  padding: 4px 10px;
  border-radius: 12px;
  background: rgb(255 246 224 / 0.92);
}
p { display: grid; min-width: 3.4em; margin: 0; line-height: 1.15; text-align: center; white-space: nowrap }
small { font-size: 0.68rem }

.map { position: relative; flex: 1; display: flex; height: 9px }
.leg { flex-basis: 0; clip-path: inset(0 1px round 3px) }
.gentle { background: #6fbf73 }
.steady { background: #e9bd3f }
.steep { background: #e2653f }
.cobbles { background-image: repeating-linear-gradient(90deg, transparent 0 3px, rgb(0 0 0 / 0.4) 3px 5px) }

.mark {
  position: absolute;
  top: 50%;
  display: grid;
  place-content: center;
  width: 1.6em;
  height: 1.6em;
  border-radius: 50%;
  color: white;
  font-weight: 700;
  translate: -50% -50%;
}
.stop { background: #2563c9; font-size: 0.7rem }
.you { background: var(--pine); font-size: 0.9rem }
