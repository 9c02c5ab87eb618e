/* The heights here are in heights.css. */
.rounds { display: flex; flex-direction: column; min-height: var(--rounds-height) }
.round { position: relative; flex: 1; min-height: var(--round) }

svg { position: absolute; inset: 0; width: 100%; height: 100% }
path { fill: var(--color); opacity: 0.5 }

/* Space that's been cut is gone, so it fades on its way out. */
.cutting svg { mask: linear-gradient(#000 55%, #0002) }

/* A slice starts on the strip above its round. */
.slice {
  position: absolute;
  top: calc(-1 * var(--strip));
  height: var(--strip);
  border-radius: 3px 3px 0 0;
  background: var(--color);
  color: #25222b;
  font-size: 0.78rem;
  font-weight: 700;
  line-height: var(--strip);
  text-align: center;
}

/* The edge passes behind a slice's number, or all of a slice that's moving. */
.size, .playing .slice { z-index: var(--above-edge); pointer-events: none }
.size { position: relative; container-type: inline-size }
.crossed span { border-radius: 2px; background: var(--color); box-shadow: -2px 0 var(--color), 2px 0 var(--color) }

.slice span::before { content: "+" }
.cut span::before { content: "−" }

/* The edge passes behind a sentence, and can still be grabbed through it. */
p { position: relative; z-index: var(--above-edge); pointer-events: none }
p > span { border-radius: 2px; background: var(--well); box-shadow: -3px 0 0 1px var(--well), 3px 0 0 1px var(--well); box-decoration-break: clone }

.caption { margin: 0; padding: 0 8px 5px; color: var(--soft-ink); font-size: 0.82rem; line-height: 1.2 }
.caption b { margin-right: 3px; color: var(--ink) }
.round .caption { padding-top: 7px }

/* This caption follows the last round's. If the rounds are hidden, it keeps close to its own line. */
.round:has(.placing) { min-height: calc(var(--round) + var(--placing)) }
.round .placing { padding-top: 0 }
:global(.stage) > .placing { margin: 4px 0 -10px }

/* The words start above the ruler, or as far to its left as they have to. */
.wish { position: relative; display: flex; min-height: var(--wish); padding-bottom: 11px }
.wish::before { content: ""; flex: 0 1 var(--left) }
.wish p { flex: none; max-width: 100%; margin: 0; padding-left: 8px; color: var(--deep); font-size: 0.82rem; line-height: 1.2 }
.ruler { position: absolute; bottom: 2px; left: var(--left); height: 8px; background: linear-gradient(var(--deep) 0 0) 0 50% / 100% 2px no-repeat }
.ruler::before { content: ""; position: absolute; inset: 0 -1px; border-inline: 2px solid var(--deep) }

/* The ribbons leave a different corner free when they run the other way. */
.cutting { align-content: end }

/* In a replay, whatever hasn't happened yet is dim. */
.rounds > :global(*) { transition: opacity 300ms }
.playing ~ :global(*) { opacity: 0.16 }
.cut { --landed: 0 }

/* This easing is the ribbon's own curve, so the slice stays on its ribbon. */
@media (prefers-reduced-motion: no-preference) {
  .playing .slice { animation: fall 1200ms 450ms linear both, cross 1200ms 450ms cubic-bezier(0.333, 0, 0.667, 1) both }
  .playing + :global(.lane) { animation: arrive 400ms 1300ms forwards }
}

@keyframes fall { 70% { opacity: 1 } to { top: 100%; opacity: var(--landed, 1) } }
@keyframes cross { to { left: var(--to) } }
@keyframes arrive { to { opacity: 1 } }

@container (max-width: 1.875rem) { .rounds .slice span::before { content: none } }
@container (max-width: 0.9375rem) { .slice span { opacity: 0 } }

@media (max-width: 640px) {
  .caption, .slice, .wish p { font-size: 0.7rem }
}
