.knob { position: relative; display: grid; grid-template-columns: 4rem 1fr auto; gap: 8px; align-items: center; color: var(--soft-ink); font-size: 0.82rem }
.knob > span:first-child { line-height: 1 }
.knob + .knob { margin-top: 4px }
input[type="range"] { width: 100%; min-width: 0; min-height: 28px }
.exact { width: 3.4rem; height: 28px; min-height: 0; padding: 0 6px; color: var(--ink); text-align: right }

/* A note can appear in the middle of a click elsewhere, so it mustn't move anything. */
.note { position: absolute; top: 100%; left: 0; color: var(--alarm); font-size: 0.75rem; line-height: 14px; white-space: nowrap; pointer-events: none }
.knob .note { top: calc(100% - 5px); right: 3.5rem; left: auto }
.knob .note:has(*)::after { content: " ↗" / "" }
