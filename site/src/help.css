.help { width: 36rem }
h2 { outline: 0; font: 600 1.5rem var(--font-heading) }
li { margin-block: 0.5rem }
strong { color: var(--glow) }
footer { display: flex; justify-content: end; margin-top: 1rem }
