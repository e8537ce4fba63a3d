.legs, .sleeve, .eyes, .smile, .scarf { fill: none; stroke-linecap: round; stroke-linejoin: round }
.legs { stroke: #8690c9; stroke-width: 9 }
.sleeve { stroke: #d9484f; stroke-width: 8 }
.shirt, .hat { fill: #d9484f }
.skin { fill: var(--skin) }
.hair { fill: #7d4a26 }
.strands { fill: none; stroke: #573118; stroke-width: 1.5; stroke-linecap: round }
.bobble, .number { fill: var(--cream) }
.eyes { stroke: var(--ink); stroke-width: 4.5 }
.smile { stroke: var(--ink); stroke-width: 2 }
.scarf { stroke: var(--cream); stroke-width: 6 }
.left circle { fill: var(--left) }
.right circle { fill: var(--right) }

text { font: 800 13px var(--font-sans); text-anchor: middle }
.number { font-size: 19px }
.glove text { fill: var(--ink) }
