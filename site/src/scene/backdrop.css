.star { fill: var(--cream); opacity: 0.55 }
.moon { fill: var(--cream) }
.far-hills { fill: #343070 }
.hill, .hillside { fill: #1d2254 }
.pylon { stroke: #171b45; stroke-width: 3 }
.lamps { fill: #fbffe9 }
.pitch { fill: #8fe3a0 }
.stand, .town { fill: #151940 }
.town-lights { fill: #ffcf7a; opacity: 0.3 }
.pavement { fill: #393b5e }

.lattice { fill: none; stroke: #aab2e6; stroke-width: 2.5; stroke-linejoin: round }
.lamp { fill: var(--signal) }

.transmitter text {
  fill: var(--haze);
  font: italic 16px var(--font-heading);
  text-anchor: middle;
}

.wave {
  fill: none;
  stroke: var(--signal);
  stroke-width: 2;
  opacity: 0;
  animation: radiate 3s linear infinite;
}

@keyframes radiate {
  from { transform: scale(0.15); opacity: 0.8 }
  to { transform: scale(1); opacity: 0 }
}
