/* Its height is fixed, so that the picture stays still under a drag as the verdict changes. */
footer {
  grid-area: outcome;
  display: grid;
  grid-template: "history verdict sharing" 4.5rem / auto 1fr min(30rem, 45%);
  align-items: center;
  gap: 0 1rem;
  padding: 0 1.25rem;
  background: var(--road);
}

.verdict { grid-area: verdict; margin: 0; font: bold 1.25rem / 1.15 var(--font-heading) }
.verdict.playable { color: var(--signal) }
.history { grid-area: history; display: flex }
.history button { flex-direction: column; gap: 0.1rem; height: 3rem; padding: 0 0.6rem; font-size: 0.8rem }

.sharing { grid-area: sharing; position: relative; display: flex; gap: 0.4rem }
.sharing input { flex: 1; width: 0; min-width: 0; color: var(--haze) }
.sharing > :not(small) { height: 2.5rem }
.sharing small { position: absolute; top: 100%; right: 0; min-width: 100%; color: var(--haze); font-size: 0.75rem; line-height: 1rem; white-space: nowrap }
.onward { border: none; background: var(--signal); color: var(--ink); font-weight: bold }

@media (width < 50rem) {
  footer { gap: 0 0.5rem; padding: 0 0.75rem }
  .verdict { font-size: 1rem }
}

@media (width < 35.5rem) or ((width < 50rem) and (orientation: portrait)) {
  footer { grid-template: "verdict history" 3.25rem "sharing sharing" 3.6rem / 1fr auto }
  .sharing { align-self: start }
}

/* With larger text on a phone, the verdict may take three lines, and the link has its own. */
@media (width < 20rem) {
  footer { grid-template-rows: 3.75rem 7.75rem }
  .history button { padding: 0 0.3rem }
  .sharing { flex-wrap: wrap }
  .sharing input { flex-basis: 100% }
  .sharing small { white-space: normal }
}
