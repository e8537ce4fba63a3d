.star { fill: var(--cream); opacity: 0.55 }
.moon { fill: var(--cream) }
.far-hills { fill: #343070 }
.hill, .hillside { fill: #1d2254 }
.pylon { stroke: #171b45; stroke-width: 3 }
.lamps { fill: #fbffe9 }
.pitch { fill: #8fe3a0 }
.crowd { fill: #a583a8 }
.stand { fill: #3a3d78 }
.arches { fill: none; stroke: #ffdf9b; stroke-width: 9; stroke-dasharray: 5 9 }
.town { fill: #13173c }
.distant { opacity: 0.45 }
.town-lights { fill: #ffcf7a; opacity: 0.3 }
.pavement { fill: #393b5e }

.post { stroke: #5a6096; stroke-width: 5; stroke-linecap: round }
.lantern { fill: #ffe9b5; stroke: #5a6096; stroke-width: 3; stroke-linejoin: round }
.cat { fill: #d98b4a }
.cat .tail { fill: none; stroke: #d98b4a; stroke-width: 4; stroke-linecap: round }
.cat .eyes { stroke: var(--ink); stroke-width: 2.5; stroke-linecap: round }

.lattice { fill: none; stroke: #aab2e6; stroke-width: 2.5; stroke-linejoin: round }
.lamp { fill: var(--signal) }

.wave {
  fill: none;
  stroke: var(--signal);
  stroke-width: 2;
  opacity: 0;
  animation: radiate 3s linear infinite;
}

@keyframes radiate {
  from { transform: scale(0.15); opacity: 0.8 }
  to { transform: scale(1); opacity: 0 }
}

/* A tall window has no room beside the street, but plenty above it. */
@media (orientation: portrait) {
  .moon { translate: -300px -260px }
}
