.entry { display: contents }
.exact { width: 3.4rem; height: 28px; min-height: 0; padding: 0 6px; color: var(--ink); text-align: right }

/* A note can appear in the middle of a click elsewhere, so it mustn't move anything. */
.note { position: absolute; top: 100%; left: 0; color: var(--alarm); font-size: 0.75rem; line-height: 14px; white-space: nowrap; pointer-events: none }
