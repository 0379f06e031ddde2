.caves { width: 46rem }
h2 { font: 600 1.5rem var(--font-heading) }
ol { display: grid; grid-template-columns: repeat(auto-fill, minmax(min(17rem, 100%), 1fr)); gap: 0.5rem; margin: 1rem 0; padding: 0; list-style: none }
li { margin: 0 }

li button {
  display: grid;
  grid-template-columns: 2.4rem 1fr auto;
  align-items: center;
  gap: 0 0.4rem;
  width: 100%;
  height: 100%;
  padding: 0.6rem 0.9rem;
  border: 1px solid var(--border);
  border-radius: var(--radius);
  text-align: start;
}

li button:hover { background: #ffffff0f }
li button[aria-current="true"] { border-color: var(--glow) }
.numeral { grid-row: 1 / 3; color: var(--glow); font: italic 1.7rem var(--font-heading) }
small { color: var(--muted-foreground) }
.progress { grid-area: 1 / 3 / 3; text-align: end }
footer { display: flex; flex-wrap: wrap; justify-content: end; gap: 0.5rem }
.stars { display: block; color: #ffc83d; font-size: 1rem }
