.advice { grid-area: advice; margin: 0; text-align: center }
.shouts { grid-area: shouts; display: grid; grid-template-columns: 1fr 1fr; gap: 0.65rem 0.75rem }

.shout {
  height: 3.4rem;
  padding: 0 0.5rem;
  border: none;
  background: var(--color);
  box-shadow: 0 4px 0 color-mix(in srgb, var(--color) 55%, black);
  color: var(--ink);
  font: bold clamp(0.95rem, 4.2cqi, 1.25rem) var(--font-heading);
  touch-action: manipulation;
}

.left { --color: var(--left) }
.right { --color: var(--right) }
.shout.right { flex-direction: row-reverse }
.shout.left :global(svg) { scale: -1 1 }
.shout:hover { filter: brightness(1.08) }
.shout:active { translate: 0 3px; box-shadow: none }

.keep-going {
  height: 2.25rem;
  min-height: 0;
  padding: 0 0.25rem;
  border: 1px solid color-mix(in srgb, var(--color) 55%, transparent);
  background: none;
  color: var(--color);
  font-size: 0.9rem;
  touch-action: manipulation;
}

.keep-going:not([aria-disabled="true"]):hover { background: color-mix(in srgb, var(--color) 12%, transparent) }
.shouts > [aria-disabled="true"] { opacity: 0.4; filter: none; translate: none; cursor: not-allowed }

.score { grid-area: score; display: flex; gap: clamp(0.5rem, 2.4cqi, 1.75rem); margin: 0 }
.score div { display: flex; flex-direction: column-reverse; align-items: center }
.score dt { color: var(--haze); font-size: 0.8rem }
.score dd { margin: 0; font: bold clamp(1.1rem, 5cqi, 1.5rem) / 1.15 var(--font-heading) }

.shout.hinted { outline: 3px solid white; outline-offset: 3px }

.tools { grid-area: tools; display: flex; justify-content: end }

.tools button {
  flex-direction: column;
  gap: 0.15rem;
  height: 3.25rem;
  padding: 0 clamp(0.2rem, 1.4cqi, 0.7rem);
  font-size: 0.8rem;
}

.tools :global(svg) { width: 1.25rem; height: 1.25rem }
