@import "stet/look";

@palette { color: #1d7f78; gray: warm }

.game { height: 100dvh; display: grid; grid-template: minmax(0, 1fr) auto / minmax(0, 1fr) }
.stage { position: relative; overflow: hidden }
.stage canvas { position: absolute; inset: 0; width: 100%; height: 100% }
