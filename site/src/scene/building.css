.wall { fill: var(--brick) }
.mortar { stroke: rgb(13 18 51 / 0.22) }
.pots { stroke: #b9714f; stroke-width: 7 }
.slates { fill: #41466f }
.courses { stroke: #33375c; stroke-width: 2 }
.gutter { fill: none; stroke: #1c1d3d; stroke-width: 4; stroke-linecap: round }
.door { fill: var(--door); stroke: #e4d6bd; stroke-width: 2.5 }
.knob { fill: #ffdf9b }
.door-number { fill: var(--cream); font: bold 22px var(--font-sans); text-anchor: middle }
