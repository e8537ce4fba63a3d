.builder > :global(.stage) { grid-area: stage; touch-action: pinch-zoom }

.settings {
  grid-area: settings;
  position: relative;
  display: grid;
  grid-template-columns: minmax(0, 1fr);
  align-content: start;
  gap: 1rem;
  padding: 0.9rem;
  overflow-y: auto;
  border-start-start-radius: var(--radius);
  background: var(--popover);
}

.alert { margin: 0 }
label { display: flex; align-items: center; gap: 0.6rem }
input { flex: 1; min-width: 0 }
