section { margin-top: 4.5rem; counter-increment: section }
.prose, .aside { max-width: 41rem; margin-inline: auto; padding-inline: 0.75rem }
header .prose { margin-top: 2.75rem }
.prose p { margin: 0 0 1rem; font: 1.2rem/1.55 var(--font-serif) }

h2 { margin: 0 0 0.9rem; font-size: clamp(1.6rem, 4vw, 2.1rem); line-height: 1.15 }
h2::before { content: counter(section) / ""; margin-right: 0.5em; color: color-mix(in srgb, var(--soft-ink) 55%, transparent) }

dfn { font-style: normal; font-weight: 700 }
.icy { color: var(--ice-ink) }
.alarming { color: var(--alarm) }
code { padding: 1px 4px; background: color-mix(in srgb, var(--rule) 60%, transparent); font-size: 0.78em; white-space: nowrap }

.aside { margin-top: 1.5rem; color: var(--soft-ink); font: 1.05rem/1.5 var(--font-serif) }
