.game {
  display: grid;
  grid-template: auto minmax(12rem, 1fr) max-content / minmax(0, 1fr);
  height: 100dvh;
  color: var(--cream);
}

header {
  display: grid;
  grid-template: "title name menu" auto "story story story" auto / 1fr auto 1fr;
  align-items: center;
  gap: 0.1rem 1rem;
  padding: 0.6rem 1.25rem 0;
}

h1, h2 { margin: 0; font-family: var(--font-heading) }
h1 { grid-area: title; color: var(--left); font-size: 1.5rem; rotate: -3deg; justify-self: start }
h1 span { color: var(--cream) }
.name { grid-area: name; display: flex; flex-wrap: wrap; align-items: center; justify-content: center; gap: 0 0.5rem }
.change { color: var(--haze) }
h2 { font-size: 1.35rem; text-align: center; overflow-wrap: anywhere }

nav { grid-area: menu; display: flex; justify-content: end }

h2 small { color: var(--haze); font: 0.9rem var(--font-sans); white-space: nowrap }

.story {
  grid-area: story;
  margin: 0;
  color: var(--haze);
  font-size: 1rem;
  text-align: center;
  text-wrap: balance;
}

.story p { margin: 0 }
.refusal, .unsaved { color: var(--blocked); font-weight: bold }

/* What's in the footer is sized by the footer's width, which may be much less than the window's. */
footer {
  container-type: inline-size;
  display: grid;
  grid-template: "advice advice advice" auto "score shouts tools" auto / 1fr minmax(0, 26rem) 1fr;
  align-content: center;
  align-items: center;
  gap: 0.6rem 1.5rem;
  min-height: 10.75rem;
  padding: 0.5rem max(1.25rem, 50vw - 32rem) 0.9rem;
  background: var(--road);
  font-size: 1rem;
}

/* On a narrow screen, everything stacks, and the shouts go at the bottom under the thumbs. */
@media (width < 50rem) {
  header {
    grid-template: "title menu" auto "name name" auto "story story" auto / 1fr auto;
    gap: 0.3rem;
    padding-inline: 0.75rem;
  }

  .story { font-size: 0.95rem }

  footer {
    grid-template: "advice advice" 2.7rem "score tools" auto "shouts shouts" auto / auto 1fr;
    gap: 0.4rem 0.5rem;
    min-height: 14.25rem;
    padding: 0.2rem 0.75rem 0.9rem;
    font-size: 0.95rem;
  }
}

/* A short window has smaller buttons. The footer is as tall with the result as it is with them. */
@media (height < 40rem) {
  footer { min-height: 8.5rem; padding-block: 0.2rem 0.5rem }
}

@media (height < 40rem) and (width < 50rem) {
  footer { row-gap: 0.15rem; min-height: 11.9rem }
}

/* A window that's only just tall enough to stack needs room for a notice too. */
@media (height < 40rem) and (width >= 35.5rem) {
  .game { grid-template-rows: auto minmax(11rem, 1fr) max-content }
}

/* A phone on its side has no height to spare, so the street gets a column of its own. A window
   that's too narrow for one stays stacked, and is scrolled down. */
@media (height < 32rem) and (width >= 35.5rem) {
  .game { grid-template: "stage header" 1fr "stage footer" auto / minmax(0, 1fr) 19.5rem }
  .game > :global(.stage) { grid-area: stage }

  header {
    grid-area: header;
    grid-template: "title menu" auto "name name" auto "story story" 1fr / 1fr auto;
    align-items: start;
    padding: 0.4rem 0.6rem 0;
  }

  h1, h2 { font-size: 1.1rem }
  .story { font-size: 0.85rem }

  footer {
    grid-area: footer;
    grid-template: "advice advice" 2.5rem "score tools" auto "shouts shouts" auto / auto 1fr;
    gap: 0.15rem 0.3rem;
    min-height: 11.5rem;
    padding: 0.2rem 0.6rem 0.5rem;
    font-size: 0.85rem;
  }
}

/* Where the controls can stay in view, it's the story that scrolls under a long name or a notice. */
@media (20rem <= height < 32rem) and (width >= 35.5rem) {
  header { min-height: 0 }
  .story { max-height: 100%; overflow-y: auto }
}

/* Where a second line would squeeze the picture, the pencil stands for its words. */
@media (height < 40rem) {
  .name { flex-wrap: nowrap }
  .name h2 { font-size: 1.1rem }
  .change span { position: absolute; width: 1px; height: 1px; overflow: hidden; clip-path: inset(50%) }
}

/* Larger text can leave a phone less than 20rem. What shared a line then wraps, or gets its own. */
@media (width < 20rem) {
  header { display: flex; flex-wrap: wrap; justify-content: space-between }
  nav { margin-inline-start: auto }
  .name, .story { order: 1; width: 100% }

  footer {
    grid-template: "advice" minmax(4.5rem, auto) "score" auto "tools" auto "shouts" auto / minmax(0, 1fr);
    min-height: 19rem;
    padding-inline: 0.5rem;
  }
}

.game.building { grid-template: auto minmax(0, 1fr) / minmax(0, 1fr) }
.building header { grid-area: auto; padding-bottom: 0.3rem }

@media (width >= 35.5rem) and (orientation: landscape) {
  .building header { grid-template: "title name menu" auto / auto 1fr auto; align-items: center }
}
