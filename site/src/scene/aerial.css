.dial { fill: rgb(13 18 51 / 0.55); stroke: #454c8c; stroke-width: 2 }
.notch { fill: #8089c9 }
.notch.good { fill: var(--signal); stroke: var(--night); stroke-width: 2 }
.notch.bad { stroke: var(--blocked); stroke-width: 4; stroke-linecap: round }
.notch.good, .notch.bad { scale: var(--small-parts) }
.pole { stroke: #8d93bd; stroke-width: 4 }
.hub { fill: var(--ink); stroke: var(--cream); stroke-width: 2.5 }
.tip { fill: var(--cream); stroke-width: 2 }

.rods {
  stroke: var(--cream);
  stroke-width: 3.5;
  stroke-linecap: round;
  stroke-linejoin: round;
  transition: rotate var(--duration) cubic-bezier(0.4, 1.7, 0.5, 0.9) var(--delay);
}

.beam { animation: tune-in 0.3s calc(var(--delay) + var(--duration) - 0.15s) backwards }
.beam > path { stroke-width: 3; stroke-linecap: round; stroke-dasharray: 9 9 }
.beam > .good { stroke: var(--signal); animation: flow 0.7s linear infinite }
.beam > .bad { stroke: var(--blocked); stroke-dasharray: 1 8 }
.stop circle { fill: var(--blocked) }
.stop path { stroke: var(--ink); stroke-width: 3.5; stroke-linecap: round }

@keyframes flow {
  to { stroke-dashoffset: -18 }
}

@keyframes tune-in {
  from { opacity: 0 }
}
