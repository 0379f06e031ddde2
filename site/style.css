@import "stet/look";

@palette { color: #1fae62 }

:root {
  --font-heading: "Iowan Old Style", "Palatino Linotype", Palatino, Georgia, "Liberation Serif", serif;
  --notebook-width: clamp(20rem, 32vw, 27rem);
  --radius: 10px;
  --night: #0c1617;
  --paper: #f5f0e0;
  --ink: #26302c;
  --faded-ink: #5f665c;
  --glow: #4dff9a;
  --highlighter: #ffe066;
}

body { background: var(--night) }

.page {
  /* The picture is as wide as it can be while it and its controls still fit the window. */
  --field-width: max(34rem, (100dvh - 10.5rem) * 1000 / 730);
  max-width: calc(var(--field-width) + 35rem);
  min-height: 100dvh;
  margin-inline: auto;
  padding: 0 1rem 1rem;
  background: var(--night);
}

.page > header,
main { display: grid; grid-template-columns: minmax(0, var(--field-width)) minmax(var(--notebook-width), 1fr); gap: 0 1rem }
.page > header { align-items: center; min-height: 3.5rem }
h1 { grid-area: 1 / 1; margin: 0; color: #f3efe0; font-size: clamp(1.2rem, 2.2vw, 1.6rem); font-weight: 500; white-space: nowrap }
h1 em { color: var(--glow); text-shadow: 0 0 1em #4dff9a66 }
.menu { grid-area: 1 / 2; display: flex; justify-content: end }

.modes { grid-area: 1 / 1; justify-self: end; gap: 0.2rem; margin: 0; padding: 0.2rem; border: 0; border-radius: 2rem; background: #ffffff12; box-shadow: none; counter-reset: step }
.modes [role="tab"] { flex: 1; justify-content: center; min-height: 2.1rem; margin: 0; padding: 0 1rem; border: 0; border-radius: 2rem; box-shadow: none; font-weight: 600 }
.modes [role="tab"]::before { counter-increment: step; content: counter(step) / ""; opacity: 0.65 }
.modes [aria-selected="true"] { background: var(--paper); color: var(--ink) }
.field { margin: 0; padding: 0 }

/* Each dye has a bright color for the hill, and a darker one for paper. */
.dye-green { --dye: var(--glow); --dye-ink: #12a150 }
.dye-red { --dye: #ff5f8f; --dye-ink: #dc3568 }
.dye-blue { --dye: #7d8cff; --dye-ink: #4263eb }

.coach { display: flex; align-items: center; min-height: 3.5rem; margin: 0; color: #e8eee4; font-size: 0.97rem; line-height: 1.3 }
.controls { display: flex; flex-wrap: wrap; align-items: center; gap: 0.5rem 0.75rem }
.controls .end { margin-inline-start: auto }
.controls progress, .controls [type="range"] { flex: 1; width: 6rem }
.clock { min-width: 4.2rem; font-weight: 600; font-variant-numeric: tabular-nums }
.controls .bottle-icon { width: 0.9rem; height: 1.5rem }
.complaint { color: #ffb4a0 }
.merging { color: var(--highlighter) }
.history { display: flex }

/* A notice may name 200 caves, and still has to leave room to play. */
.toast > span { max-height: max(20dvh, 6.5rem); overflow-y: auto }

.layer { position: absolute; inset: 0; width: 100%; will-change: transform }

/* On a narrow screen the notebook goes below the hill. */
@media (width < 56rem) {
  .page { --hill-height: calc((min(100vw, 46rem) - 1rem) * 730 / 1000); max-width: 46rem; padding-inline: 0.5rem }
  .page > header { grid-template-columns: 1fr auto; padding-block: 0.25rem 0.5rem }
  .modes { grid-area: 2 / 1 / 3 / 3; justify-self: stretch }
  main { display: block }
  .field { display: contents }
  .controls { gap: 0.5rem; margin-bottom: 0.9rem }
  .coach { min-height: 4.4rem; font-size: 0.88rem }
}

/* While dye is followed on an upright phone, the tools stay under the hill, and so does any complaint, or warning of a merge. */
@media (width < 36rem) and (height > 40rem) {
  main { --above-tools: calc(var(--hill-height) + 0.5rem); --pinned-height: calc(var(--above-tools) + 6.5rem) }
  main:has(.complaint, .merging) { --above-tools: calc(var(--hill-height) + 4.4rem) }
  main:has(.followed) :is(.controls, .complaint, .merging) { position: sticky; z-index: 2; background: var(--night); box-shadow: 0 0 0 0.5rem var(--night) }
  main:has(.followed) :is(.complaint, .merging) { top: var(--hill-height); z-index: 3; box-shadow: -0.5rem 0 var(--night), 0.5rem 0 var(--night) }
  main:has(.followed) .controls { top: var(--above-tools); min-height: 6rem; column-gap: 0 }
  .controls [aria-label="Tool"] button { padding-inline: 0.45rem }
}

/* The tools fit a narrow phone, and wrap if their words are larger than expected. */
@media (width < 25rem) {
  .controls [aria-label="Tool"] { flex-wrap: wrap; max-width: 100% }
  .controls [aria-label="Tool"] button { padding-inline: 0.45rem }
}

@media (width < 22rem) {
  .controls button:not(.icon), .controls [aria-label="Tool"] button { gap: 0.25rem; padding-inline: 0.35rem; font-size: 0.875rem }
}

/* A phone on its side has the hill and its line on the left, the header and the controls on the right,
   and the notebook below. Its edge shows, as a sign that there's more. */
@media (orientation: landscape) and (height <= 32rem) {
  .page {
    --field-width: min((100svh - 4.75rem) * 1000 / 730, 100vw - 15rem);
    display: grid;
    grid-template: auto 1fr minmax(3.5rem, auto) auto / var(--field-width) minmax(0, 1fr);
    align-content: start;
    column-gap: 0.5rem;
    max-width: calc(var(--field-width) + 26rem);
    min-height: 0;
    padding: 0.5rem;
  }

  main, .field { display: contents }
  .page > header { grid-area: 1 / 2; grid-template-columns: 1fr auto; gap: 0; min-height: 0; padding: 0 0 0.4rem }
  h1 { font-size: 1rem; line-height: 1.1; white-space: normal }
  h1 em { white-space: nowrap }
  .menu .wide-only { display: none }
  .modes { grid-area: 2 / 1 / 3 / 3; justify-self: stretch }
  .modes [role="tab"] { gap: 0.25rem; padding: 0 0.3rem; font-size: 0.8rem }
  .stage { grid-area: 1 / 1 / 3; align-self: start }
  .coach { grid-area: 3 / 1; min-height: 0; font-size: 0.8rem; line-height: 1.25 }
  .controls { grid-area: 2 / 2 / 4; align-content: start; gap: 0.3rem; margin: 0 }
  .controls :is(button, select) { font-size: 0.875rem }
  .controls > :is(.segmented, .primary, select) { flex: 1 0 100% }
  .controls .segmented button { padding-inline: 0.3rem }
  .controls [aria-label="Tool"] { display: grid; grid-template-columns: 1fr 1fr }
  .controls .ghost.end { padding-inline: 0.4rem }
  .notebook { grid-area: 4 / 1 / 5 / 3 }
}
