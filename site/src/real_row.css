p { margin: 14px 0 8px; color: var(--soft-ink); font-size: 0.875rem }
.scroller { margin-bottom: 16px; overflow-x: auto }
.real-row { display: flex; padding-block: 8px; background: var(--well); box-shadow: 2px 0 var(--ink) }
.wraps { flex-wrap: wrap }

.real-row > div {
  overflow: hidden;
  border-radius: 4px;
  background: var(--tint);
  box-shadow: inset 0 0 0 1.5px var(--color);
  color: var(--deep);
  font-weight: 600;
  line-height: 44px;
  text-align: center;
}
