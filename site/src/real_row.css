p { margin: 14px 0 8px; color: var(--soft-ink); font-size: 0.875rem }
.scroller { margin-bottom: 16px; overflow-x: auto }
.real-row { display: flex; padding-block: 8px; background: var(--well); box-shadow: 2px 0 var(--ink) }
.wraps { flex-wrap: wrap }

/* A box can't clip what's in it, since that would turn its auto minimum off. */
.real-row > div {
  position: relative;
  box-sizing: border-box;
  border-radius: 4px;
  background: var(--tint);
  box-shadow: inset 0 0 0 1.5px var(--color);
  color: var(--deep);
  font-weight: 600;
  line-height: 32px;
  text-align: center;
}

/* The name takes no room, so only the stand-in counts as content. */
.real-row span { position: absolute; inset: 0; overflow: hidden }
.stand-in { position: relative; z-index: 1; display: grid; grid: 10px / minmax(var(--word), var(--content)); margin-block: 32px 8px }
.stand-in::before { content: ""; background: linear-gradient(90deg, var(--deep) var(--word), var(--color) 0); opacity: 0.8 }
