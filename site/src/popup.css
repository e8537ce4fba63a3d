.popup { width: min(46rem, 100vw - 1.5rem); max-width: none }
header { display: flex; align-items: start; justify-content: space-between; margin-bottom: 1rem }
h2 { margin: 0; font: bold 1.5rem var(--font-heading) }
p { color: var(--haze) }
