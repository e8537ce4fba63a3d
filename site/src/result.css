.result {
  grid-area: 1 / 1 / -1 / -1;
  display: flex;
  flex-wrap: wrap;
  align-items: center;
  justify-content: center;
  gap: 0.6rem 2rem;
  text-align: center;
  animation: rise 0.35s;
}

.earned { display: flex; font-size: clamp(1.6rem, 7cqi, 2.4rem) }
h2 { margin: 0; font: bold clamp(1.1rem, 5cqi, 1.5rem) var(--font-heading) }
p { margin: 0.15rem 0 0; color: var(--haze) }

/* A scrollbar mustn't push a button onto a second line, which would keep the scrollbar there. */
.row { flex-wrap: nowrap; justify-content: center }
.row > * { height: 2.9rem; padding: 0 clamp(0.6rem, 3cqi, 1.1rem); font-size: 1rem }
.row > :not(.onward) { background: #262c66 }

@keyframes rise {
  from { opacity: 0; translate: 0 1rem }
}
