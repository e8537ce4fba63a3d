.drum { fill: #5f5a86 }
.girders { fill: none; stroke: #b98a86; stroke-width: 2.5 }
.concrete { fill: #6b6f9e }
.stone { fill: #847c9e }
.shade { fill: var(--night); opacity: 0.25 }
.pane { fill: #2a2c58 }
.pane.lit { fill: #ffdf9b }
.hands { fill: none; stroke: var(--ink); stroke-width: 2; stroke-linecap: round }
.envelope { fill: #cfd0e8 }
.fins { fill: #b8525c }
text { fill: #963b48; font: bold 14px var(--font-heading); text-anchor: middle }
