/* Where everything goes, in a window of any size. A view's own sheet styles it for a wide window,
   and every change that depends on the window's size is here.

   A game has one of four layouts, the first of these that fits:

     Cramped   under 20rem wide                        Stacked, with one thing to a line
     Sideways  under 32rem high, 35.5rem wide or more  The street, and beside it all the rest
     Stacked   under 50rem wide                        The street, then the score, then the shouts
     Wide      any other window                        The street, then the controls in one row

   A window under 40rem high is also Short, which makes the buttons smaller.

   The builder has its settings Beside the picture. They go Under it in a window that's under
   35.5rem wide, or upright and under 50rem.

   A rem is usually 16 pixels, so it takes larger text to make a phone Cramped. Each section below
   builds on those above it that match. Each selector starts with a class of <main>, so that it
   outweighs the view's own.

   A game's footer has a least height, so that the street stays still when the result takes the
   place of the controls. It's the taller of the two, rounded up. The sums beside it are the
   controls' rows, then their gaps, then the padding. The buttons' heights are from controls.css. */

/* Wide */

.game { display: grid; height: 100dvh }
.playing { grid-template: auto minmax(12rem, 1fr) max-content / minmax(0, 1fr) }

.game > header {
  display: grid;
  grid-template: "title name menu" auto "story story story" auto / 1fr auto 1fr;
  align-items: center;
  gap: 0.1rem 1rem;
  padding: 0.6rem 1.25rem 0;
}

/* What's in the footer is sized by the footer's width, which may be much less than the window's. */
.playing > footer {
  container-type: inline-size;
  display: grid;
  grid-template: "advice advice advice" auto "score shouts tools" auto / 1fr minmax(0, 26rem) 1fr;
  align-content: center;
  align-items: center;
  gap: 0.6rem 1.5rem;
  padding: 0.5rem max(1.25rem, 50vw - 32rem) 0.9rem;
  min-height: 10.75rem; /* (1.45 + 6.3) + 0.6 + 1.4, and 1 to spare */
}

/* The builder, with its settings Beside */

.building { grid-template: auto minmax(0, 1fr) / minmax(0, 1fr) }
.building > header { padding-bottom: 0.3rem }

.building .builder {
  display: grid;
  grid-template: "stage settings" minmax(9rem, 1fr) "outcome outcome" auto / minmax(0, 1fr) min(23rem, 55%);
}

/* Its rows are fixed, so that the picture stays still under a drag as the verdict changes. */
.building .outcome {
  display: grid;
  grid-template: "history verdict sharing" 4.5rem / auto 1fr min(30rem, 45%);
  align-items: center;
  gap: 0 1rem;
  padding: 0 1.25rem;
}

/* Stacked. The shouts go at the bottom, under the thumbs. */

@media (width < 50rem) {
  .game > header {
    grid-template: "title menu" auto "name name" auto "story story" auto / 1fr auto;
    gap: 0.3rem;
    padding-inline: 0.75rem;
  }

  .playing > footer {
    grid-template: "advice advice" 2.7rem "score tools" auto "shouts shouts" auto / auto 1fr;
    gap: 0.4rem 0.5rem;
    padding: 0.2rem 0.75rem 0.9rem;
    min-height: 14.25rem; /* (2.7 + 3.25 + 6.3) + 0.8 + 1.1 */
  }

  .playing .story, .playing > footer { font-size: 0.95rem }
  .building .outcome { gap: 0 0.5rem; padding: 0 0.75rem }
  .building .verdict { font-size: 1rem }
}

/* Short. The buttons give up some height, so that the picture needn't. */

@media (height < 40rem) {
  .playing .shouts { row-gap: 0.5rem }
  .playing .shout, .playing .tools button { height: 2.75rem }
  .playing .keep-going { height: 2rem }

  .playing > footer {
    padding-block: 0.2rem 0.5rem;
    min-height: 8.5rem; /* (1.45 + 5.25) + 0.6 + 0.7, but a result on two lines takes 8.3 */
  }

  /* The name keeps to one line, and the pencil stands for its words. */
  .game .name { flex-wrap: nowrap }
  .game .name h2 { font-size: 1.1rem }
  .game .change span { position: absolute; width: 1px; height: 1px; overflow: hidden; clip-path: inset(50%) }

  @media (width < 50rem) {
    .playing > footer {
      row-gap: 0.15rem;
      min-height: 11.9rem; /* (2.7 + 2.9 + 5.25) + 0.3 + 0.7 */
    }
  }

  /* A window that's only just too tall for Sideways needs room for a refused link's line too. */
  @media (width >= 35.5rem) {
    .playing { grid-template-rows: auto minmax(11rem, 1fr) max-content }
  }
}

/* Sideways. A phone on its side has no height to spare, so the street gets a column of its own. A
   window that's too narrow for that stays Stacked, and is scrolled down. */

@media (height < 32rem) and (width >= 35.5rem) {
  .game > header { padding-top: 0.4rem; padding-inline: 0.6rem }
  .game h1 { font-size: 1.1rem }

  .playing { grid-template: "stage header" 1fr "stage footer" auto / minmax(0, 1fr) 19.5rem }
  .playing > .stage { grid-area: stage }

  .playing > header {
    grid-area: header;
    grid-template: "title menu" auto "name name" auto "story story" 1fr / 1fr auto;
    align-items: start;
  }

  .playing > footer {
    grid-area: footer;
    grid-template: "advice advice" 2.5rem "score tools" auto "shouts shouts" auto / auto 1fr;
    gap: 0.15rem 0.3rem;
    padding: 0.2rem 0.6rem 0.5rem;
    min-height: 11.5rem; /* (2.5 + 2.75 + 5.25) + 0.3 + 0.7 */
  }

  .playing .story, .playing > footer { font-size: 0.85rem }

  /* Where the controls can stay in view, it's the story that scrolls under a long name or a notice. */
  @media (height >= 20rem) {
    .game > header { min-height: 0 }
    .playing .story { max-height: 100%; overflow-y: auto }
  }
}

/* In all but Wide the picture is small, so its markers and notches grow. markers.stet leaves them
   room. */

@media (width < 50rem) or (height < 32rem) {
  .game .stage { --small-parts: 1.6 }
}

/* The builder has no story, so a window that's wider than it's tall has its header on one line. */

@media (width >= 35.5rem) and (orientation: landscape) {
  .building > header { grid-template: "title name menu" auto / auto 1fr auto }
}

/* The builder, with its settings Under. They scroll, and the picture stays in view. */

@media (width < 35.5rem) or ((width < 50rem) and (orientation: portrait)) {
  .building .builder {
    grid-template: "stage" minmax(9rem, 5fr) "settings" minmax(8rem, 6fr) "outcome" auto / minmax(0, 1fr);
  }

  .building .settings { gap: 0.7rem; padding: 0.6rem 0.75rem; border-radius: 0 }
  .building .outcome { grid-template: "verdict history" 3.25rem "sharing sharing" 3.6rem / 1fr auto }
  .building .sharing { align-self: start }
}

/* Cramped, on every screen. What shared a line wraps, or gets its own. */

@media (width < 20rem) {
  .game > header { display: flex; flex-wrap: wrap; justify-content: space-between }
  .game > header nav { margin-inline-start: auto }
  .game .name, .game .story { order: 1; width: 100% }

  .playing > footer {
    grid-template: "advice" minmax(4.5rem, auto) "score" auto "tools" auto "shouts" auto / minmax(0, 1fr);
    padding-inline: 0.5rem;
    min-height: 19rem; /* (4.5 + 2.4 + 3.25 + 6.55) + 1.2 + 1.1 */
  }

  /* A shout's words take two lines, and the megaphone leaves them its room. */
  .playing .score, .playing .tools { justify-content: space-evenly }
  .playing .shouts { grid-template-columns: repeat(2, minmax(0, 1fr)); column-gap: 0.5rem }
  .playing .shout, .playing .keep-going { white-space: normal; line-height: 1.1 }
  .playing .shout svg { display: none }
  .playing .keep-going { height: 2.5rem }
  .playing .result .row { flex-wrap: wrap }

  /* A dialog's margins leave the words their room, and each rule's picture goes above it. */
  .game .popup { width: calc(100% - 1rem); padding-inline: 0.75rem }
  .game .popup > header { flex-wrap: nowrap }
  .game .rule { grid-template: none / minmax(0, 1fr) }
  .game .rule > svg { grid-area: 1 / 1; width: 5rem }

  /* The houses' tabs take two rows, and each field a row of its own. */
  .building .doors { flex-wrap: wrap }
  .building .fields { grid-template-columns: minmax(0, 1fr) }
  .building .start { display: grid }

  /* A piece's buttons go under its name. */
  .building .piece { grid-template-columns: repeat(5, minmax(0, 2.25rem)) }
  .building .piece .icon { width: 100%; min-width: 0 }
  .building .piece-name { grid-column: 1 / -1 }
  .building .piece .remove { grid-column: 5 }

  /* The verdict may take three lines, and the link has its own. */
  .building .outcome { grid-template-rows: 3.75rem 7.75rem }
  .building .history button { padding: 0 0.3rem }
  .building .sharing { flex-wrap: wrap }
  .building .sharing input { flex-basis: 100% }
  .building .sharing small { white-space: normal }
}
