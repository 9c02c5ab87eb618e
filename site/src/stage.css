/* Its heights are in heights.css. */
.stage {
  --edge: var(--ink);
  --edge-layer: 5;
  --above-edge: calc(var(--edge-layer) + 1);
  position: relative;
  display: flex;
  flex-direction: column;
  gap: 10px;
  margin: 28px 0 14px;
  padding: var(--stage-padding) 0 12px;
  isolation: isolate;
  user-select: none;
}

.overflowing { --edge: var(--alarm) }

.frame {
  position: absolute;
  inset: 0 auto 0 0;
  border-radius: 8px 0 0 8px;
  background: var(--well);
  box-shadow: 0 0 0 2px var(--rule);
}

/* A mark has a tick at each end of the edge, since the handle or a scroll can hide the top one. */
.notch { position: absolute; inset-block: -2px; width: 3px; background: linear-gradient(var(--soft-ink) 10px, transparent 0 calc(100% - 10px), var(--soft-ink) 0) }

/* The whole height of the edge can be grabbed, and well to each side of its line. */
.edge {
  position: absolute;
  z-index: var(--edge-layer);
  top: -2px;
  bottom: -2px;
  width: 36px;
  margin-left: -17px;
  outline: none;
  background: linear-gradient(var(--edge) 0 0) 17px 0 / 3px 100% no-repeat;
  cursor: ew-resize;
}

.edge::before, .edge::after {
  position: absolute;
  left: 50%;
  border-radius: 99px;
  background: var(--edge);
  color: var(--sheet);
  transition: box-shadow 150ms;
}

.edge::before {
  content: "‹  " attr(aria-valuenow) " px  ›";
  top: -16px;
  padding: 0 12px;
  font-size: 0.9rem;
  font-weight: 700;
  line-height: 30px;
  white-space: pre;
  translate: -50%;
}

.edge::after {
  content: "";
  bottom: 46px;
  width: 13px;
  height: 32px;
  border-radius: 0 8px 8px 0;
  background: linear-gradient(var(--sheet) 0 0) 5px 50% / 2px 14px no-repeat var(--edge);
}

.edge:is(:hover, :focus-visible, .dragging)::before {
  box-shadow: 0 0 0 2px var(--sheet), 0 0 0 5px color-mix(in srgb, var(--edge) 55%, transparent);
}

@media (max-width: 640px) {
  .edge::before { content: "‹ " attr(aria-valuenow) " ›"; padding: 0 8px }

  /* The cards are stacked here, so the finished row stays in sight while their knobs are used. */
  .stage:not(.wrapping) { position: sticky; z-index: 3; top: 0; background: var(--sheet); box-shadow: 0 0 0 8px var(--sheet) }
  .stage.with-rounds:not(.wrapping) { top: calc(-1 * var(--scrolls-away)) }
}
