.game {
  display: grid;
  grid-template: auto minmax(15rem, 1fr) auto / minmax(0, 1fr);
  height: 100dvh;
  color: var(--cream);
}
