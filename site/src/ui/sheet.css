.sheet {
  position: relative;
  overflow: hidden;
  border-radius: 6px;
  background: #e9dbbd;
  box-shadow: var(--cast-shadow);
  cursor: crosshair;
  touch-action: none;
  user-select: none;
}

svg { position: absolute; inset: 0; width: 100%; height: 100%; pointer-events: none }
text { fill: #84683f; font: italic 21px var(--font-heading); text-anchor: middle }
.section, .axis { stroke: #b9791a; stroke-width: 1.5; stroke-dasharray: 6 5 }
.section { fill: rgb(240 178 60 / 0.16) }
.cursor { fill: rgb(255 255 255 / 0.25); stroke: #a5670f; stroke-width: 1.5 }
