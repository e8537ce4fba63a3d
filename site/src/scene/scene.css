.stage {
  --small-parts: 1;
  position: relative;
  user-select: none;
}

.stage > svg {
  position: absolute;
  inset: 0;
  width: 100%;
  height: 100%;
}

.house-1 { --brick: #9a5148; --door: #2c6b63; --skin: #f5c6a0; --hair: #5d3626 }
.house-2 { --brick: #84607f; --door: #9e3340; --skin: #c98d62; --hair: #1c1420 }
.house-3 { --brick: #a5704d; --door: #2f4d94; --skin: #fad3b6; --hair: #c9622f }
.house-4 { --brick: #5c7387; --door: #8a5a17; --skin: #b97c55; --hair: #241a22 }
.house-5 { --brick: #96485a; --door: #27394f; --skin: #f0bb94; --hair: #d9b25c }
.house-6 { --brick: #7b7658; --door: #6a3579; --skin: #dda477; --hair: #70707e }

/* The usual spring would throw an aerial that has come a long way past its picture. */
.keeps-going :global(.rods) { transition-timing-function: linear }

.window { cursor: pointer; outline: none; -webkit-tap-highlight-color: transparent }
.window[aria-disabled="true"] { cursor: not-allowed }
.target { fill: transparent }
.ring { fill: none; stroke: white; stroke-width: 5; opacity: 0 }
.inviting .ring { animation: beckon 1.8s ease-in-out infinite }
.window[aria-disabled="false"]:hover .ring { opacity: 0.6; animation: none }
.window[aria-disabled][aria-pressed="true"] .ring { opacity: 1; filter: drop-shadow(0 0 8px white) }
.window:focus-visible .target { stroke: var(--cream); stroke-width: 2; stroke-dasharray: 6 6 }

@keyframes beckon {
  50% { opacity: 0.55 }
}

/* The next shout's forecast waits for the aerials to move. */
.next-shout { animation: appear 0.25s 0.45s backwards }

@keyframes appear {
  from { opacity: 0 }
}

.won :global(.helper) { animation: cheer 0.3s 0.6s ease-out infinite alternate }
.won .house:nth-of-type(odd) :global(.helper) { animation-delay: 0.9s }

@keyframes cheer {
  to { translate: 0 -13px }
}

/* The builder shows each edit at once. */
.preview :global(*) { transition: none !important }
.preview :global(.beam) { animation: none !important }
