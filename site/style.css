@import "stet/look";
@import "./layout.css";

@palette { color: #5b6ee1 }

:root {
  --radius: 12px;
  --font-heading: Rockwell, "Roboto Slab", "Bookman Old Style", Georgia, "DejaVu Serif", serif;

  --night: #0d1233;
  --road: #11142b;
  --ink: #1a1630;
  --cream: #fff4dc;
  --haze: #b4bce6;

  /* These four mean the same wherever they appear. */
  --left: #ffc93c;
  --right: #6fd0ff;
  --signal: #5ff0a0;
  --blocked: #ff7369;

  --background: var(--night);
  --popover: light-dark(white, #161b47);
}

/* The button that leads on from a result or from the builder. */
.onward { border: none; background: var(--signal); color: var(--ink); font-weight: bold }

@media (prefers-reduced-motion: reduce) {
  .stage *, .result { animation: none !important; transition: none !important }
}
