.forecast, .bubble { pointer-events: none }
.left { --color: var(--left) }
.right { --color: var(--right) }

.direct, .relayed {
  fill: none;
  stroke: white;
  stroke-width: 4;
  stroke-linecap: round;
  stroke-dasharray: 0 9;
  animation: travel 0.6s linear infinite;
}

.arrowhead { fill: white }
.marker circle { fill: var(--color); stroke: var(--night); stroke-width: 2 }
.marker text { fill: var(--ink); font: 800 16px var(--font-sans); text-anchor: middle }

.marker > * { scale: var(--small-parts) }

.bubble { opacity: 0; animation: shout 1.1s }
.bubble path { fill: var(--color); stroke: var(--ink); stroke-width: 3; stroke-linejoin: round }
.bubble text { fill: var(--ink); font: bold 22px var(--font-heading); text-anchor: middle }
.bubble.keep_going text { font-size: 19px }

/* A relay of the last notch starts late, and still has to be over within two seconds. */
.repeat .keep_going { animation-duration: 0.8s }

@keyframes travel {
  to { stroke-dashoffset: -9 }
}

@keyframes shout {
  0% { opacity: 0; scale: 0.3 }
  12% { opacity: 1; scale: 1.12 }
  20%, 80% { opacity: 1; scale: 1 }
  100% { opacity: 0; scale: 1 }
}
