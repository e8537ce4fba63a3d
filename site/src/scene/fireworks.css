.firework {
  stroke-width: 4;
  stroke-linecap: round;
  opacity: 0;
  animation: burst 2.2s ease-out infinite;
}

@keyframes burst {
  0% { opacity: 1; scale: 0.05 }
  40% { opacity: 1; scale: 1; translate: 0 0 }
  75%, 100% { opacity: 0; scale: 1.15; translate: 0 16px }
}
