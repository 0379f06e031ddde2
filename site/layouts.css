/* Where things go at each size of window. No other sheet asks the window's size.

   Every window has just one of three layouts:
   1. The desk, from 56rem wide and over 32rem high.
   2. The column, for any narrower window, apart from the next. An upright phone adds to it.
   3. The phone on its side, for any window up to 32rem high that's wider than it's high.

   How tightly the buttons are packed comes last. Each selector starts with .page, so that it
   outweighs the sheets that give those parts their look. */

/* The frame, as it is at a desk. The other two layouts start from it. */
.page {
  --notebook-width: clamp(20rem, 32vw, 27rem);
  /* The picture is as wide as it can be while it and its controls still fit the window. */
  --field-width: max(34rem, (100dvh - 10.5rem) * 1000 / 730);
  max-width: calc(var(--field-width) + 35rem);
  min-height: 100dvh;
  margin-inline: auto;
  padding: 0 1rem 1rem;
}

.page > header,
.page main { display: grid; grid-template-columns: minmax(0, var(--field-width)) minmax(var(--notebook-width), 1fr); gap: 0 1rem }
.page > header { align-items: center; min-height: 3.5rem }
.page h1 { grid-area: 1 / 1 }
.page .modes { grid-area: 1 / 1; justify-self: end }
.page .menu { grid-area: 1 / 2 }

/* 1. The desk. The controls are under the hill, and the notebook scrolls by itself beside them. */
@media (width >= 56rem) and (height > 32rem) {
  .page .notebook { height: calc(100dvh - 4.5rem); overflow-y: auto }

  /* If there's room, the followed charts stay in view while the words about them scroll underneath. */
  @media (height >= 38rem) {
    .page .charts { position: sticky; top: -1rem; z-index: 1; display: flow-root; margin-inline: -1.25rem; padding: 0 1.25rem 0.3rem; border-bottom: 1px solid #26302c59; background: var(--paper) }
    .page .followed :is(button, summary) { scroll-margin-block: 24rem 0.5rem }
  }
}

/* 2. The column. The hill, its controls and the notebook are one under another. */
@media (width < 56rem) and (height > 32rem), (width < 56rem) and (orientation: portrait) {
  .page { --hill-height: calc((min(100vw, 46rem) - 1rem) * 730 / 1000); max-width: 46rem; padding-inline: 0.5rem }
  .page > header { grid-template-columns: 1fr auto; padding-block: 0.25rem 0.5rem }
  .page .modes { grid-area: 2 / 1 / 3 / 3; justify-self: stretch }
  .page main { display: block }
  .page .field { display: contents }
  .page .coach { min-height: 4.4rem; font-size: 0.88rem }
  .page .ledger { min-height: 3rem }
  .page .caption .segmented { margin-bottom: 0.6rem }
  .page .controls { gap: 0.5rem; margin-bottom: 0.9rem }

  /* Starting to follow mustn't scroll the hill away. */
  .page .follow { scroll-margin-top: min(var(--hill-height) + 15rem, 76dvh) }

  /* An upright phone. The hill stays in view while the notebook scrolls under it. */
  @media (width < 36rem) and (height > 40rem) {
    .page .stage { position: sticky; top: 0; z-index: 4; box-shadow: 0 0 0 0.5rem var(--night) }

    /* While dye is followed, the tools stay under the hill, and so does any complaint, or warning of a merge. */
    .page main { --above-tools: calc(var(--hill-height) + 0.5rem); --pinned-height: calc(var(--above-tools) + 6.5rem) }
    .page main:has(.complaint, .merging) { --above-tools: calc(var(--hill-height) + 4.4rem) }
    .page main:has(.followed) :is(.controls, .complaint, .merging) { position: sticky; z-index: 2; background: var(--night); box-shadow: 0 0 0 0.5rem var(--night) }
    .page main:has(.followed) :is(.complaint, .merging) { top: var(--hill-height); z-index: 3; box-shadow: -0.5rem 0 var(--night), 0.5rem 0 var(--night) }
    .page main:has(.followed) .controls { top: var(--above-tools); min-height: 6rem; column-gap: 0 }

    /* There's room for just the chosen route's chart to stay, under the tools. */
    .page .charts { display: contents }
    .page .charts > :has(.mark) { position: sticky; top: var(--pinned-height); z-index: 1; margin-inline: -1.25rem; padding: 0 1.25rem; background: var(--paper); box-shadow: 0 0.2rem var(--paper), 0 0.3rem #26302c33 }
    .page .followed :is(button, summary) { scroll-margin-block: calc(var(--pinned-height) + 7rem) 0.5rem }
    .page .follow { gap: 0.2rem; scroll-margin-top: calc(var(--pinned-height) + 0.3rem) }
    .page .follow > span { width: 100% }
    .page .follow button { flex: 1 0 auto; padding-inline: 0.3rem; font-size: 0.76rem }
  }
}

/* 3. The phone on its side. The hill and its line are on the left, the header and the controls on the
   right, and the notebook below. Its edge shows, as a sign that there's more. */
@media (orientation: landscape) and (height <= 32rem) {
  .page {
    --field-width: min((100svh - 4.75rem) * 1000 / 730, 100vw - 15rem);
    display: grid;
    grid-template: auto 1fr minmax(3.5rem, auto) auto / var(--field-width) minmax(0, 1fr);
    align-content: start;
    column-gap: 0.5rem;
    max-width: calc(var(--field-width) + 26rem);
    min-height: 0;
    padding: 0.5rem;
  }

  .page main, .page .field, .page .caption { display: contents }
  .page > header { grid-area: 1 / 2; grid-template-columns: 1fr auto; gap: 0; min-height: 0; padding: 0 0 0.4rem }
  .page h1 { font-size: 1rem; line-height: 1.1; white-space: normal }
  .page h1 em { white-space: nowrap }
  .page .menu .wide-only { display: none }
  .page .modes { grid-area: 2 / 1 / 3 / 3; justify-self: stretch }
  .page .modes [role="tab"] { gap: 0.25rem; padding: 0 0.3rem; font-size: 0.8rem }
  .page .stage { grid-area: 1 / 1 / 3; align-self: start }
  .page .coach { grid-area: 3 / 1; min-height: 0; font-size: 0.8rem; line-height: 1.25 }
  .page .controls { grid-area: 2 / 2 / 4; align-content: start; gap: 0.3rem; margin: 0 }
  .page :is(.controls, .caption) :is(button, select) { font-size: 0.875rem }
  .page .controls > :is(.segmented, .primary, select) { flex: 1 0 100% }
  .page .controls [aria-label="Tool"] { display: grid; grid-template-columns: 1fr 1fr }
  .page .notebook { grid-area: 4 / 1 / 5 / 3 }

  /* The cutaway's choice of network goes under the other controls. */
  .page .caption .segmented { grid-area: 3 / 2; align-self: start; z-index: 1; margin: 0 }

  @media (width < 56rem) {
    .page .ledger { min-height: 3rem }
  }
}

/* The buttons under or beside the hill are packed in three steps, each tighter than the last. Their
   padding is set nowhere else. */

/* Snug, in a narrow window or on an upright phone. */
@media (width < 25rem), (width < 36rem) and (height > 40rem) {
  .page .controls [aria-label="Tool"] button { padding-inline: 0.45rem }
}

/* Tight, on the narrowest phones. */
@media (width < 22rem) {
  .page .controls button:not(.icon) { gap: 0.25rem; padding-inline: 0.35rem; font-size: 0.875rem }
}

/* Tightest, on a phone on its side. */
@media (orientation: landscape) and (height <= 32rem) {
  .page :is(.controls, .caption) .segmented button { padding-inline: 0.3rem }
  .page .controls .ghost.end { padding-inline: 0.4rem }
}

/* In a narrow window, the tools wrap if their words are larger than expected. */
@media (width < 25rem) {
  .page .controls [aria-label="Tool"] { flex-wrap: wrap; max-width: 100% }
}
