ul {
  --skin: #f5c6a0;
  --hair: #5d3626;
  --door: #2c6b63;
  display: grid;
  grid-template-columns: repeat(auto-fit, minmax(min(19rem, 100%), 1fr));
  gap: 1.25rem 1.5rem;
  margin: 0 0 1.25rem;
  padding: 0;
}

li { display: grid; grid-template: auto 1fr / 5rem 1fr; gap: 0.2rem 0.9rem; margin: 0 }
svg { grid-area: 1 / 1 / 3; width: 100%; height: auto }
h3 { margin: 0; color: var(--cream); font-size: 1rem }
p { margin: 0; color: var(--haze) }
.good { fill: var(--signal) }
.bad { stroke: var(--blocked); stroke-width: 7; stroke-linecap: round }
.note { color: var(--cream) }
.note + .note { margin-top: 0.5rem }
.keys { margin-top: 1rem; padding-top: 1rem; border-top: 1px solid #343a78 }
.sheet { display: grid; grid-template-columns: repeat(2, 1fr); gap: 0 2rem; margin: 0.5rem 0 0 }
