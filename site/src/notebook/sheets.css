.sheet { margin-top: 0.7rem; padding: 0; border: 0; border-top: 1px solid #26302c33 }
summary { display: flex; align-items: center; gap: 0.6rem; padding: 0.5rem 0 0 }
.heading { display: flex; flex: 1; align-items: center; gap: 0.6rem }
h3 { flex: 1; margin: 0; white-space: nowrap; font: 600 1.1rem var(--font-heading) }
.tally { color: var(--faded-ink); font-size: 0.8rem; font-weight: 400; line-height: 1.2; text-align: end; font-variant-numeric: tabular-nums }

.entry { margin-top: 0.35rem }
.line, .prediction { display: flex; align-items: baseline; gap: 0.5rem; margin: 0; font-size: 0.84rem }
strong { white-space: nowrap }
strong::before { content: ""; display: inline-block; width: 0.6em; height: 0.6em; margin-right: 0.45em; border-radius: 50%; background: var(--dye-ink, #26302c30) }
.finding { color: var(--faded-ink) }
.verdict { margin-left: auto; font-weight: 600; white-space: nowrap }
.agrees { color: #0b7439 }
.differs { color: #b3380b }
.prediction { margin-top: 0.2rem; color: var(--faded-ink); font-size: 0.78rem }
.prediction::before { content: ""; width: 0.6em; height: 0.8em; margin-left: 1.4rem; border: 1px solid var(--ink); border-bottom: 0 }
.fault { margin: 0 0 0 1.4rem; font-size: 0.78rem }
.fault b { color: #b3380b; font-weight: 600 }
.prediction:last-child { margin-bottom: 0.6rem }

.hourly { margin: 0 0 0 1.4rem; padding: 0; border: 0; color: var(--faded-ink); font-size: 0.78rem }
.hourly summary { width: fit-content; padding: 0.2rem 0; font-weight: 400 }
.hourly ul { columns: 5.5rem; margin: 0 0 0.3rem; padding: 0; list-style: none; font-variant-numeric: tabular-nums }
.compared ul { columns: 13rem }
.hourly li { margin: 0 }
