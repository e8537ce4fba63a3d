.doors { display: flex; gap: 0 }
.doors :global([role="tab"]) { flex: 0 1 3.6rem; min-width: 0; padding-inline: 0; justify-content: center }
.fields { display: grid; grid-template-columns: 1fr 1fr; gap: 0.6rem; margin: 0; padding: 0 }
.start { grid-column: 1 / -1; display: flex; align-items: center; gap: 0.6rem; white-space: nowrap }
.start select { flex: 1; min-width: 0 }
.row { --gap: 0.4rem }

.house-target { fill: transparent; cursor: pointer; -webkit-tap-highlight-color: transparent }
.house-target.chosen { stroke: var(--left); stroke-width: 3; stroke-dasharray: 10 8 }
