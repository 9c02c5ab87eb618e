.tally { margin: 0; color: var(--soft-ink); font-size: 0.9rem; line-height: 1.9 }
b { padding: 2px 7px; border-radius: 5px; white-space: nowrap }
.term { background: var(--tint); color: var(--deep) }
strong { color: var(--ink) }
