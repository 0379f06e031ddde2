ul { margin: 0; padding: 0; list-style: none }
li { margin: 0 }
h4 { margin: 0; font: 600 0.95rem var(--font-heading) }

.follow { display: flex; flex-wrap: wrap; align-items: center; gap: 0.3rem; margin-top: 0.6rem; font-size: 0.84rem; font-weight: 600; scroll-margin-top: 0.6rem }
.follow > span { margin-right: 0.2rem }
.follow button { gap: 0.3rem; padding-inline: 0.55rem; border: 1px solid #26302c59; border-radius: 1rem; background: none }
.follow [aria-pressed="true"] { border-color: #0b7439; background: #0b7439; color: #fff }

.followed { margin: 0.4rem 0 0; padding: 0; border: 0 }
section section { margin: 0.5rem 0 0; padding: 0; border: 0 }

.ends { display: flex; gap: 0.3rem; margin-top: 0.15rem }
.ends li { flex: 1; padding: 0.15rem 0.2rem; border-radius: 6px; background: #12a1501f; font-size: 0.74rem; line-height: 1.25; text-align: center }
.ends b { display: block; font-size: 0.92rem; font-variant-numeric: tabular-nums }
.ends .trapping { background: #c2410c1f; color: #9c2f08 }

.chambers { margin-top: 0.5rem; padding: 0; border: 0; font-size: 0.78rem }
.chambers summary { padding: 0.2rem 0 }
.chambers li { padding-block: 0.15rem }
.chambers button { color: var(--ink); font-size: inherit; font-weight: 600 }
.onward { color: var(--faded-ink) }

/* Beside the hill, the charts stay in view while the words about them scroll underneath. */
@media (width >= 56rem) and (height >= 38rem) {
  .charts { position: sticky; top: -1rem; z-index: 1; display: flow-root; margin-inline: -1.25rem; padding: 0 1.25rem 0.3rem; border-bottom: 1px solid #26302c59; background: var(--paper) }
  .followed :global(:is(button, summary)) { scroll-margin-block: 24rem 0.5rem }
}

/* Below the hill, starting to follow mustn't scroll it away. */
@media (width < 56rem) {
  .follow { scroll-margin-top: min(var(--hill-height) + 15rem, 76dvh) }
}

/* A phone on its side has room for the hill or the charts, and not both. */
@media (orientation: landscape) and (height <= 32rem) {
  .follow { scroll-margin-top: 0.6rem }
}

/* On an upright phone there's room for just the chosen route's chart to stay, under the tools. */
@media (width < 36rem) and (height > 40rem) {
  .follow { gap: 0.2rem; scroll-margin-top: calc(var(--pinned-height) + 0.3rem) }
  .follow > span { width: 100% }
  .follow button { flex: 1 0 auto; padding-inline: 0.3rem; font-size: 0.76rem }
  .charts { display: contents }
  .charts > :global(:has(.mark)) { position: sticky; top: var(--pinned-height); z-index: 1; margin-inline: -1.25rem; padding: 0 1.25rem; background: var(--paper); box-shadow: 0 0.2rem var(--paper), 0 0.3rem #26302c33 }
  .followed :global(:is(button, summary)) { scroll-margin-block: calc(var(--pinned-height) + 7rem) 0.5rem }
}
