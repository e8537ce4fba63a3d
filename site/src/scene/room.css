.wallpaper { fill: #2c3563 }
.frame { fill: none; stroke: #e4d6bd; stroke-width: 4 }
.sill { fill: #e4d6bd }

.sash { translate: 0 -88px }
.sash, .wallpaper, .match, .smile, .mouth, .horn { transition: 0.3s calc(var(--delay) + 0.3s) }
.glass { fill: rgb(255 244 220 / 0.12) }
.shine { stroke: rgb(255 255 255 / 0.5); stroke-width: 3 }
.rail { stroke: #e4d6bd; stroke-width: 4 }

.cabinet { fill: #6b422c }
.stand { stroke: #4a2d20; stroke-width: 3 }
.snow { animation: fizz 0.6s steps(5) infinite }
.flecks { fill: none; stroke-width: 2 }
.flecks.light { stroke: #e6eaf7; stroke-dasharray: 2 3 1 4 3 2 }
.flecks.dim { stroke: #272a3d; stroke-dasharray: 3 2 2 5 1 2 }
.match { opacity: 0 }
.pitch { fill: #24b35a }
.markings { fill: none; stroke: #d8ffe4 }
.team { stroke-width: 4; stroke-linecap: round }
.home { stroke: #e02d3a }
.visiting { stroke: #1c2f9e }
.ball { fill: white }

.skin { fill: var(--skin) }
.eyes, .smile, .spectacles { fill: none; stroke: var(--ink); stroke-linecap: round }
.eyes { stroke-width: 3.5 }
.smile { stroke-width: 2; opacity: 0 }
.mouth { fill: #5c1f2b }
.ordinary .clothes { fill: color-mix(in srgb, var(--door) 70%, white) }
.ordinary .hair { fill: var(--hair) }
.whisper .clothes { fill: #c48ad1 }
.whisper .hair { fill: #e9e6f2 }
.megaphone .clothes, .megaphone .hair { fill: #6f7d45 }
.horn circle { fill: #f2ede2; stroke: #d9484f; stroke-width: 3.5 }
.horn circle + circle { fill: var(--ink); stroke: none }

/* With a picture, the sash comes down and the room settles in for the match. */
.shut :is(.sash, .wallpaper, .match, .smile, .mouth, .horn) {
  transition-delay: calc(var(--delay) + var(--duration) - 0.1s);
}

.shut .wallpaper { fill: #f6c177 }
.shut .sash { translate: 0 0 }
.shut .match, .shut .smile { opacity: 1 }
.shut .mouth, .shut .horn { opacity: 0 }
.shut .snow { animation: none }
.shut .ball { animation: pass 3.2s ease-in-out infinite }

@keyframes fizz {
  to { translate: 38px 28px }
}

@keyframes pass {
  25% { translate: 5px 13px }
  50% { translate: 19px 10px }
  75% { translate: 15px -1px }
}
