li, p { margin: 0 }
.box-card { padding-top: 9px; border-top: 3px solid var(--color) }
.title { display: flex; gap: 6px; align-items: center; color: var(--deep); font-size: 1rem; padding-left: var(--title-indent, 0) }
.title b { margin-left: auto; color: var(--ink) }
.facts { margin-bottom: 4px; color: var(--soft-ink); font-size: 0.8rem }

details { margin: 4px 0 0; padding: 0; border: 0 }
summary { min-height: 0; margin: 0; padding: 4px 0; color: var(--soft-ink); font-size: 0.8rem; font-weight: 400 }
summary span { flex: 1 }
[open] summary span { display: none }

.verdict {
  display: inline-flex;
  gap: 5px;
  align-items: center;
  margin: 6px 0;
  padding: 1px 9px;
  border-radius: 99px;
  background: var(--tint);
  color: var(--deep);
  font-size: 0.8rem;
  font-weight: 700;
}

.frozen { background: var(--ice); color: var(--ice-ink) }

/* This is room for most explanations, so the page doesn't jump as they change. */
.account { min-height: 4lh; font-size: 0.875rem; line-height: 1.4 }
code { white-space: nowrap }
.spilling { font-weight: 700 }
.working { color: var(--soft-ink); font-size: 0.78rem }
.account > :not(.working) + .working { margin-top: 4px }

@media (max-width: 640px) {
  .account { min-height: 3lh }
}
