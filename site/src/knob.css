.knob { position: relative; display: grid; grid-template-columns: 4rem 1fr auto; gap: 8px; align-items: center; color: var(--soft-ink); font-size: 0.82rem }
.knob > span:first-child { line-height: 1 }
.knob + .knob { margin-top: 4px }
.knob > :global([type="range"]) { width: 100%; min-width: 0; min-height: 28px }

/* Every knob on a card leaves room for the checkbox, so that the sliders share a scale. */
.offers-auto { grid-template-columns: 4rem 1fr 2.9rem auto; gap: 6px }
.offers-auto :global(.exact) { grid-column: 4 }
.auto { display: flex; gap: 3px; align-items: center; min-height: 28px; color: inherit; font: inherit }
.auto input { margin: 0 }
.is-auto :global(.exact) { border-style: dashed; font-style: italic }

/* A note hangs below the slider, and points at its field. */
.knob :global(.note) { top: calc(100% - 5px); right: 3.5rem; left: auto }
.knob :global(.note:has(*))::after { content: " ↗" / "" }
