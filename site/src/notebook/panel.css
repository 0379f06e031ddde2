.notebook {
  display: flex;
  flex-direction: column;
  padding: 1rem 1.25rem;
  border-radius: 14px;
  background: var(--paper);
  color: var(--ink);
}

hgroup > * { margin: 0 }
h2 { font: 600 1.6rem/1.25 var(--font-heading) }
.cave-number { color: var(--faded-ink); font-size: 0.72rem; font-weight: 600; letter-spacing: 0.1em; text-transform: uppercase }
.rumor { color: var(--faded-ink); font: italic 1rem/1.35 var(--font-heading) }
.sheets { margin-bottom: 1rem }
footer { margin-top: 0.5rem; font-size: 0.85rem }

.briefing { margin: 1.5rem 0 0; padding-left: 1rem; border-left: 3px solid #12a150; font: 1.12rem/1.4 var(--font-heading) }
