.outcome { grid-area: outcome; background: var(--road) }
.verdict { grid-area: verdict; margin: 0; font: bold 1.25rem / 1.15 var(--font-heading) }
.verdict.playable { color: var(--signal) }
.history { grid-area: history; display: flex }
.history button { flex-direction: column; gap: 0.1rem; height: 3rem; padding: 0 0.6rem; font-size: 0.8rem }

.sharing { grid-area: sharing; position: relative; display: flex; gap: 0.4rem }
.sharing input { flex: 1; width: 0; min-width: 0; color: var(--haze) }
.sharing > :not(small) { height: 2.5rem }
.sharing small { position: absolute; top: 100%; right: 0; min-width: 100%; color: var(--haze); font-size: 0.75rem; line-height: 1rem; white-space: nowrap }
