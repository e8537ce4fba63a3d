.stars, .stars span { display: inline-flex; gap: 0.1em; color: #565d96 }
.stars :global(svg) { width: 1em; height: 1em }
.stars .lit { color: var(--left) }
.stars .lit :global(svg) { fill: currentColor }
