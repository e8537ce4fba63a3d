.builder {
  display: grid;
  grid-template: "stage settings" minmax(9rem, 1fr) "outcome outcome" auto / minmax(0, 1fr) min(23rem, 55%);
}

.builder > :global(.stage) { grid-area: stage; touch-action: pinch-zoom }

.settings {
  grid-area: settings;
  position: relative;
  display: grid;
  grid-template-columns: minmax(0, 1fr);
  align-content: start;
  gap: 1rem;
  padding: 0.9rem;
  overflow-y: auto;
  border-start-start-radius: var(--radius);
  background: var(--popover);
}

.alert { margin: 0 }
label { display: flex; align-items: center; gap: 0.6rem }
input { flex: 1; min-width: 0 }

/* The picture stays in view while the settings scroll under it. */
@media (width < 35.5rem) or ((width < 50rem) and (orientation: portrait)) {
  .builder {
    grid-template:
      "stage" minmax(9rem, 5fr)
      "settings" minmax(8rem, 6fr)
      "outcome" auto / minmax(0, 1fr);
  }

  .settings { gap: 0.7rem; padding: 0.6rem 0.75rem; border-radius: 0 }
}
