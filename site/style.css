@import "stet/look";

@palette { color: #1fae62 }

:root {
  --font-heading: "Iowan Old Style", "Palatino Linotype", Palatino, Georgia, "Liberation Serif", serif;
  --radius: 10px;
  --night: #0c1617;
  --paper: #f5f0e0;
  --ink: #26302c;
  --faded-ink: #5f665c;
  --glow: #4dff9a;
}

body { background: var(--night) }

.page {
  /* The picture is as wide as it can be while it and its controls still fit the window. */
  --field-width: max(34rem, (100dvh - 12.5rem) * 1000 / 730);
  max-width: calc(var(--field-width) + 33rem);
  min-height: 100dvh;
  margin-inline: auto;
  padding: 0 1rem 1rem;
  background: var(--night);
}

.page > header { display: flex; align-items: center; gap: 0.5rem; height: 3.5rem }
h1 { margin: 0 auto 0 0; color: #f3efe0; font-size: 1.5rem; font-weight: 500; white-space: nowrap }
h1 em { color: var(--glow); text-shadow: 0 0 1em #4dff9a66 }

main { display: grid; grid-template-columns: minmax(0, var(--field-width)) minmax(22rem, 1fr); gap: 1rem }

/* Each dye has a bright color for the hill, and a darker one for paper. */
.dye-green { --dye: var(--glow); --dye-ink: #12a150 }
.dye-red { --dye: #ff5f8f; --dye-ink: #dc3568 }
.dye-blue { --dye: #7d8cff; --dye-ink: #4263eb }

.coach { display: flex; align-items: center; min-height: 3.5rem; margin: 0; color: #dfe6dc; line-height: 1.3 }
.controls { display: flex; flex-wrap: wrap; align-items: center; gap: 0.5rem 0.75rem }
.controls .end { margin-inline-start: auto }
.controls progress, .controls [type="range"] { flex: 1; width: 6rem }
.clock { min-width: 4.2rem; font-weight: 600; font-variant-numeric: tabular-nums }
.controls .bottle-icon { width: 0.9rem; height: 1.5rem }
.complaint { color: #ffb4a0 }
.history { display: flex }

.layer { position: absolute; inset: 0; width: 100% }
