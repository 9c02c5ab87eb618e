.tally { margin: 0; color: var(--soft-ink); font-size: 0.9rem; line-height: 1.9 }
b { padding: 2px 7px; border-radius: 5px; background: color-mix(in srgb, var(--stripe) 50%, transparent); white-space: nowrap }
.term { background: var(--tint); color: var(--deep) }
strong { color: var(--ink) }
