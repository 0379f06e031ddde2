.certificate { margin-top: 0.9rem; padding: 0.8rem 1rem; border-radius: var(--radius); background: #10291f; color: #e6efe4 }
h3 { margin: 0; color: var(--glow); font: italic 600 1.35rem var(--font-heading) }
p { margin: 0.2rem 0 0.5rem; font-size: 0.88rem; line-height: 1.35 }
ul { display: flex; flex-wrap: wrap; gap: 0 0.9rem; margin: 0 0 0.6rem; padding: 0; list-style: none; font-size: 0.84rem }
li { margin: 0; color: #a3b3a8 }
li span { margin-right: 0.25em; font-size: 1.15rem }
.won { color: inherit }
.won span { color: #ffc83d }
