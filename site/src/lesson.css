.examples { display: flex; flex-wrap: wrap; gap: 6px; align-items: center }
.examples > span { margin-right: 4px; color: var(--soft-ink); font-size: 0.72rem; font-weight: 700; letter-spacing: 0.08em; text-transform: uppercase }
.examples button { height: 30px; min-height: 0; padding: 0 12px; border: 0; border-radius: 99px; background: var(--well); box-shadow: none; color: var(--ink); font-size: 0.82rem }
.examples button:hover { background: var(--rule) }
.examples button[aria-pressed="true"] { background: var(--ink); color: var(--sheet) }
