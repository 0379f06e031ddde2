ul { margin: 0; padding: 0; list-style: none }
li { margin: 0 }
h4 { margin: 0; font: 600 0.95rem var(--font-heading) }

.follow { display: flex; flex-wrap: wrap; align-items: center; gap: 0.3rem; margin-top: 0.6rem; font-size: 0.84rem; font-weight: 600; scroll-margin-top: 0.6rem }
.follow > span { margin-right: 0.2rem }
.follow button { gap: 0.3rem; padding-inline: 0.55rem; border: 1px solid #26302c59; border-radius: 1rem; background: none }
.follow [aria-pressed="true"] { border-color: #0b7439; background: #0b7439; color: #fff }

.followed { margin: 0.4rem 0 0; padding: 0; border: 0 }
section section { margin: 0.5rem 0 0; padding: 0; border: 0 }

.ends { display: flex; gap: 0.3rem; margin-top: 0.15rem }
.ends li { flex: 1; padding: 0.15rem 0.2rem; border-radius: 6px; background: #12a1501f; font-size: 0.74rem; line-height: 1.25; text-align: center }
.ends b { display: block; font-size: 0.92rem; font-variant-numeric: tabular-nums }
.ends .trapping { background: #c2410c1f; color: #9c2f08 }

.chambers { margin-top: 0.5rem; padding: 0; border: 0; font-size: 0.78rem }
.chambers summary { padding: 0.2rem 0 }
.chambers li { padding-block: 0.15rem }
.chambers button { color: var(--ink); font-size: inherit; font-weight: 600 }
.onward { color: var(--faded-ink) }
