.panel-bar { display: flex; flex-wrap: wrap; gap: 4px; align-items: center; margin-top: 12px }
.panel-bar > :global([role="tablist"]) { flex: 1 1 auto }

/* Without this, a short panel would shorten the page and scroll it. */
.panel { min-height: 24rem; margin: 0; padding: 0 }

.row-settings { display: flex; flex-wrap: wrap; gap: 1rem; align-items: center; margin-block: 9px 1.375rem }
.gap { display: flex; gap: 8px; align-items: center; color: var(--soft-ink); font-size: 0.82rem; font-weight: 400 }
.gap > :global(input) { width: 7rem }
.gap b { min-width: 2.5rem; color: var(--ink) }

/* The note comes and goes during a drag, so it has the margin below and moves nothing. */
.justify { display: flex; flex-wrap: wrap; gap: 0 8px; align-items: center; color: var(--soft-ink); font-size: 0.82rem }
.justify .segmented { display: flex; flex-wrap: wrap; max-width: 100%; height: auto }
.justify button { padding-inline: 8px }
.idle { flex: 1 0 100%; contain: inline-size; min-height: 1rem; margin: 0 0 -1rem; color: var(--ink); font-size: 0.75rem; line-height: 1rem }

.shelf { display: flex; flex-wrap: wrap; gap: 6px; margin-left: auto }
.shelf button { background: var(--tint); color: var(--deep) }

/* These cards have a checkbox beside their sliders, so four go two by two. */
.editors { grid-template-columns: repeat(auto-fit, minmax(min(280px, 100%), 1fr)) }
.editors:has(> :global(li:nth-child(4):last-child)) { grid-template-columns: repeat(auto-fit, minmax(min(320px, 100%), 1fr)) }

/* The sortable list's handle goes at the start of a card's title. */
.editors { --title-indent: 26px }
.editors > :global(li) { position: relative; display: block; margin: 0; padding: 0; border: 0; background: var(--sheet); box-shadow: none }
.editors > :global(li > button) { position: absolute; top: 12px; left: -4px }
