ol, ul {
  display: grid;
  grid-template-columns: repeat(auto-fill, minmax(min(12.5rem, 100%), 1fr));
  gap: 0.6rem;
  margin: 0;
  padding: 0;
  list-style: none;
}

li { display: grid; margin: 0 }

a {
  display: grid;
  grid-template-columns: 1fr auto;
  align-content: start;
  align-items: center;
  gap: 0.3rem;
  padding: 0.7rem 0.85rem;
  border: 2px solid transparent;
  border-radius: var(--radius);
  background: #222860;
  color: var(--cream);
  font-size: 1.05rem;
  text-decoration: none;
}

a:hover { background: #2d3478 }
a[aria-current] { border-color: var(--left) }
strong { grid-column: 1 / -1; font: bold 0.95rem var(--font-heading); overflow-wrap: anywhere }
small { color: var(--haze) }
.shouts-in { grid-column: 1 / -1; color: var(--cream); font-size: 0.875rem; font-style: italic }
.tonight { margin-top: 0.6rem; background: linear-gradient(100deg, #3a2f7a, #6b3a6f) border-box }
.tonight small { color: var(--cream) }

.built { margin-top: 1.25rem; outline: none }
.built header { display: flex; flex-wrap: wrap; align-items: center; justify-content: space-between; gap: 0.4rem; margin-bottom: 0.6rem }
.build { display: flex; gap: 0.5rem; padding-block: 0.45rem; background: var(--signal); color: var(--ink); font-weight: bold }
.build:hover { background: var(--signal); filter: brightness(1.08) }
.built h3 { margin: 0; font: bold 1.1rem var(--font-heading) }
.built p { margin: 0; color: var(--haze) }
.built li { grid-template-rows: 1fr auto }
.built li button { justify-self: end; color: var(--haze) }
