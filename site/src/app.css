.game { color: var(--cream) }

h1, h2 { margin: 0; font-family: var(--font-heading) }
h1 { grid-area: title; color: var(--left); font-size: 1.5rem; rotate: -3deg; justify-self: start }
h1 span { color: var(--cream) }
.name { grid-area: name; display: flex; flex-wrap: wrap; align-items: center; justify-content: center; gap: 0 0.5rem }
.change { color: var(--haze) }
h2 { font-size: 1.35rem; text-align: center; overflow-wrap: anywhere }

nav { grid-area: menu; display: flex; justify-content: end }

h2 small { color: var(--haze); font: 0.9rem var(--font-sans); white-space: nowrap }

.story {
  grid-area: story;
  margin: 0;
  color: var(--haze);
  font-size: 1rem;
  text-align: center;
  text-wrap: balance;
}

.story p { margin: 0 }
.refusal, .unsaved { color: var(--blocked); font-weight: bold }

footer { background: var(--road); font-size: 1rem }
