.handle {
  fill: transparent;
  stroke: var(--haze);
  stroke-opacity: 0.5;
  stroke-dasharray: 4 5;
  vector-effect: non-scaling-stroke;
  outline: none;
  cursor: grab;
  -webkit-tap-highlight-color: transparent;
}

.handle:hover { stroke-opacity: 1 }
.handle:focus, .handle.held { stroke: var(--left); stroke-opacity: 1; stroke-width: 2 }
.handle.held { cursor: grabbing }
