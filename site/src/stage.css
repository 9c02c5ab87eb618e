.stage {
  --strip: 26px;
  --round: 44px;
  --wish: 1.75rem;
  --placing: 0px;
  --tracks-height: 66px;
  --labeled-tracks: 4;
  --edge: var(--ink);
  position: relative;
  display: flex;
  flex-direction: column;
  gap: 10px;
  margin: 28px 0 14px;
  padding: 18px 0 12px;
  isolation: isolate;
  user-select: none;
}

.wrapping { --rounds-height: 0px; padding-top: 22px }
.stage:has(:global(.placing)) { --placing: 2rem }
.overflowing { --edge: var(--alarm) }

.frame {
  position: absolute;
  inset: 0 auto 0 0;
  border-radius: 8px 0 0 8px;
  background: var(--well);
  box-shadow: 0 0 0 2px var(--rule);
}

/* A mark has a tick at each end of the edge, since the handle or a scroll can hide the top one. */
.notch { position: absolute; inset-block: -2px; width: 3px; background: linear-gradient(var(--soft-ink) 10px, transparent 0 calc(100% - 10px), var(--soft-ink) 0) }

/* The whole height of the edge can be grabbed, and well to each side of its line. */
.edge {
  position: absolute;
  z-index: 5;
  top: -2px;
  bottom: -2px;
  width: 36px;
  margin-left: -17px;
  outline: none;
  background: linear-gradient(var(--edge) 0 0) 17px 0 / 3px 100% no-repeat;
  cursor: ew-resize;
}

.edge::before, .edge::after {
  position: absolute;
  left: 50%;
  border-radius: 99px;
  background: var(--edge);
  color: var(--sheet);
  transition: box-shadow 150ms;
}

.edge::before {
  content: "‹  " attr(aria-valuenow) " px  ›";
  top: -16px;
  padding: 0 12px;
  font-size: 0.9rem;
  font-weight: 700;
  line-height: 30px;
  white-space: pre;
  translate: -50%;
}

.edge::after {
  content: "";
  bottom: 46px;
  width: 13px;
  height: 32px;
  border-radius: 0 8px 8px 0;
  background: linear-gradient(var(--sheet) 0 0) 5px 50% / 2px 14px no-repeat var(--edge);
}

.edge:is(:hover, :focus-visible, .dragging)::before {
  box-shadow: 0 0 0 2px var(--sheet), 0 0 0 5px color-mix(in srgb, var(--edge) 55%, transparent);
}

@media (max-width: 640px) {
  .edge::before { content: "‹ " attr(aria-valuenow) " ›"; padding: 0 8px }

  .stage { --tracks-height: 36px; --labeled-tracks: 2 }

  /* The cards are stacked here, so the finished row stays in sight while their knobs are used. */
  .stage:not(.wrapping) { position: sticky; z-index: 3; top: 0; background: var(--sheet); box-shadow: 0 0 0 8px var(--sheet) }

  /* In these rows, a round's caption can run to four lines. */
  .stage:has(:global(.wish)) { --round: 4.25rem }

  /* The wishes and the rounds scroll away, whether or not they fit their fixed height. */
  .stage.with-rounds:not(.wrapping) { top: min(min(var(--words) * 16px, var(--tracks-height)) - 256px, -30px - max(var(--rounds), 1) * (var(--round) + var(--strip)) - var(--wishes) * var(--wish) - var(--placing)) }
}
