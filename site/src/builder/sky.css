p, small { margin: 0; color: var(--haze); font-size: 0.8rem }
ul { margin: 0; padding: 0; outline: none; list-style: none }
li { display: grid; grid-template-columns: minmax(0, 1fr) repeat(5, 2.25rem); align-items: center; margin: 0 0 0.2rem }
.piece-name { display: grid; line-height: 1.2 }
.row { --gap: 0.4rem }

li .icon { width: 2.25rem; height: 2.5rem; padding: 0; touch-action: manipulation }
.remove { grid-column: 6 }
.left :global(svg) { rotate: 180deg }
.up :global(svg) { rotate: -90deg }
.down :global(svg) { rotate: 90deg }
