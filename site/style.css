@import "stet/look";
@import "./layouts.css";

@palette { color: #1fae62 }

:root {
  --font-heading: "Iowan Old Style", "Palatino Linotype", Palatino, Georgia, "Liberation Serif", serif;
  --radius: 10px;
  --night: #0c1617;
  --paper: #f5f0e0;
  --ink: #26302c;
  --faded-ink: #5f665c;
  --glow: #4dff9a;
  --highlighter: #ffe066;
}

body, .page { background: var(--night) }

h1 { margin: 0; color: #f3efe0; font-size: clamp(1.2rem, 2.2vw, 1.6rem); font-weight: 500; white-space: nowrap }
h1 em { color: var(--glow); text-shadow: 0 0 1em #4dff9a66 }
.menu { display: flex; justify-content: end }

.modes { gap: 0.2rem; margin: 0; padding: 0.2rem; border: 0; border-radius: 2rem; background: #ffffff12; box-shadow: none; counter-reset: step }
.modes [role="tab"] { flex: 1; justify-content: center; min-height: 2.1rem; margin: 0; padding: 0 1rem; border: 0; border-radius: 2rem; box-shadow: none; font-weight: 600 }
.modes [role="tab"]::before { counter-increment: step; content: counter(step) / ""; opacity: 0.65 }
.modes [aria-selected="true"] { background: var(--paper); color: var(--ink) }
.field { margin: 0; padding: 0 }

/* Each dye has a bright color for the hill, and a darker one for paper. */
.dye-green { --dye: var(--glow); --dye-ink: #12a150 }
.dye-red { --dye: #ff5f8f; --dye-ink: #dc3568 }
.dye-blue { --dye: #7d8cff; --dye-ink: #4263eb }

.coach { display: flex; align-items: center; min-height: 3.5rem; margin: 0; color: #e8eee4; font-size: 0.97rem; line-height: 1.3 }
.controls { display: flex; flex-wrap: wrap; align-items: center; gap: 0.5rem 0.75rem }
.controls .end { margin-inline-start: auto }
.controls progress, .controls [type="range"] { flex: 1; width: 6rem }
.clock { min-width: 4.2rem; font-weight: 600; font-variant-numeric: tabular-nums }
.controls .bottle-icon { width: 0.9rem; height: 1.5rem }
.complaint { color: #ffb4a0 }
.merging { color: var(--highlighter) }
.history { display: flex }

/* A notice may name 200 caves, and still has to leave room to play. */
.toast > span { max-height: max(20dvh, 6.5rem); overflow-y: auto }

.layer { position: absolute; inset: 0; width: 100%; will-change: transform }
