.knob { display: grid; grid-template-columns: 4rem 1fr auto; gap: 0 8px; align-items: center; color: var(--soft-ink); font-size: 0.82rem }
.knob + .knob { margin-top: 4px }
input[type="range"] { width: 100%; min-width: 0; min-height: 28px }
.exact { width: 3.4rem; height: 28px; min-height: 0; padding: 0 6px; color: var(--ink); text-align: right }
.note { grid-column: 1 / -1; color: var(--alarm); font-size: 0.78rem; text-align: right; text-wrap: balance }
