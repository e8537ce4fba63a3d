.popup { width: min(46rem, 100vw - 1.5rem); max-width: none }
header { display: flex; align-items: start; justify-content: space-between; margin-bottom: 1rem }
h2 { margin: 0; font: bold 1.5rem var(--font-heading) }
p { color: var(--haze) }

/* With larger text on a phone, the margins leave the words their room. */
@media (width < 20rem) {
  .popup { width: calc(100% - 1rem); padding-inline: 0.75rem }
  header { flex-wrap: nowrap }
}
