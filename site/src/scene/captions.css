/* The outline keeps a name readable in front of the blimp. */
.caption {
  fill: var(--haze);
  stroke: var(--night);
  stroke-width: 4;
  stroke-linejoin: round;
  paint-order: stroke;
  font: italic 16px var(--font-heading);
  text-anchor: middle;
}
