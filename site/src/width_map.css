.axes { display: flex; justify-content: space-between; margin: 16px 0 22px; color: var(--soft-ink); font-size: 0.8rem; font-weight: 600 }
.chart { position: relative; height: 240px; margin-bottom: 52px; font-size: 0.75rem }
.chart > :not(svg) { position: absolute; pointer-events: none }

svg { position: relative; z-index: 1; display: block; width: 100%; height: 100%; overflow: visible; cursor: pointer }
line, polyline { fill: none; vector-effect: non-scaling-stroke }
line { stroke: var(--soft-ink); stroke-dasharray: 2 4 }
polyline { opacity: 0.8; stroke: var(--color); stroke-width: 3.5; stroke-linecap: round; stroke-linejoin: round }

.level { inset-inline: 0; border-bottom: 1px solid var(--rule); color: var(--soft-ink) }

/* Neighboring labels take turns at two heights, so that close marks can both be read. */
.tick { top: calc(100% + 4px); translate: -50% }
.tick:nth-of-type(even) { margin-top: 16px }

.cursor { z-index: 2; inset-block: 0; width: 2px; background: var(--ink) }

.dot {
  position: absolute;
  left: 1px;
  display: grid;
  place-items: center;
  width: 22px;
  height: 22px;
  border-radius: 50%;
  background: var(--color);
  box-shadow: 0 0 0 2px var(--sheet);
  color: #25222b;
  translate: -50% 50%;
}

.marks { margin: 0; padding: 0; columns: 22rem; list-style: none }
.marks li { margin: 0; break-inside: avoid }
.marks button { display: flex; gap: 10px; align-items: start; justify-content: start; width: 100%; padding: 5px 6px; border-radius: 8px; font-size: 0.85rem; line-height: 22px; text-align: left; white-space: normal }
.marks button:hover, .marks [aria-pressed="true"] { background: var(--well); color: var(--ink) }
.marks b { flex: none; padding: 0 9px; border-radius: 99px; box-shadow: inset 0 0 0 1.5px var(--ink) }
.marks [aria-pressed="true"] b { background: var(--ink); color: var(--sheet) }
.marks span { display: block }
.marks i { color: var(--soft-ink); font-style: normal }

@media (max-width: 640px) {
  .chart { font-size: 0.65rem }
}
