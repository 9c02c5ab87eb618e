.lane { position: relative; flex: none; height: var(--strip); font-size: 0.78rem }
.final { height: var(--final-height) }

/* These have no borders or padding, which would make a narrow one wider than its number. */
.box, .stretch, .widened {
  position: absolute;
  inset-block: 0;
  display: flex;
  align-items: center;
  white-space: nowrap;
}

.box {
  --backing: var(--tint);
  overflow: hidden;
  border-radius: 4px;
  background: var(--tint);
  box-shadow: inset 0 0 0 1.5px var(--color);
  color: var(--deep);
  transition: box-shadow 250ms;
}

/* The edge passes behind a box's name and numbers, and can still be grabbed through them. */
.label, .face { z-index: var(--above-edge); display: flex; align-items: center; overflow: hidden; container-type: inline-size; pointer-events: none }
.face { position: absolute; inset: 0; flex-direction: column; justify-content: end }
.crossed :is(.name, .width, .change) { border-radius: 2px; background: var(--backing); box-shadow: -2px 0 var(--backing), 2px 0 var(--backing) }

.label > :global(*) { flex: none; margin-left: 6px }
.final .box { border-radius: 4px 4px 9px 9px }

.frozen {
  --backing: color-mix(in srgb, var(--ice), var(--tint));
  --glint: light-dark(#ffffffb0, #ffffff1c);
  background:
    linear-gradient(115deg, transparent 14%, var(--glint) 0 26%, transparent 0 31%, var(--glint) 0 35%, transparent 0),
    linear-gradient(var(--ice), var(--tint));
  box-shadow: inset 0 0 0 2px var(--ice-ink);
}

.frozen :global(svg) { color: var(--ice-ink) }
.held { box-shadow: inset -4px 0 var(--deep), inset 0 0 0 1.5px var(--color) }

/* A box of 0 px is a pin. Each is shorter than the last, since several can be in one place. */
.zero { z-index: var(--above-edge); box-shadow: 0 0 0 1.5px var(--color); pointer-events: none }
.final .zero { overflow: visible; box-shadow: none }
.final .zero::before, .final .zero::after { content: ""; position: absolute; top: calc(var(--index) * 12px); border-radius: 5px; background: var(--color) }
.final .zero::before { bottom: 0; left: -1.5px; width: 3px }
.final .zero::after { left: -5px; width: 10px; height: 10px }

.gain { position: absolute; inset: 0 0 auto auto; height: 22px; border-radius: 0 0 0 4px; background: var(--color) }
.lane:not(.final) .gain { height: 100%; border-radius: 0; opacity: 0.5 }
.change { position: absolute; top: 2px; right: 6px; font-weight: 700; line-height: 18px }
.gain + .face .change { right: 0; padding: 0 6px; color: light-dark(#25222b, #ffffff); text-shadow: 0 0 3px light-dark(#0000, #000) }
.name { display: flex; gap: 5px; align-items: center; font-size: 0.85rem; font-weight: 600 }
.final .width { margin-bottom: 7px; color: var(--ink); font-size: clamp(0.65rem, 42cqw, 1.5rem); line-height: 1.75rem }

.padding { background: color-mix(in srgb, var(--color) 38%, transparent) }
.box .padding { position: absolute; inset-block: 0 }

/* A spill is hollow and in its box's color, where overflow is striped and red. */
.word { position: absolute; z-index: var(--above-edge); top: calc(26px + var(--track) * var(--pitch)); display: flex; height: calc(var(--pitch) - 2px); pointer-events: none }
.word > div { display: grid; place-content: center; overflow: hidden; container-type: inline-size; font-size: min(0.7rem, 12px); font-weight: 700; line-height: 1; white-space: nowrap }
.word .fits { flex: 1 }
.fits { background: var(--deep); color: var(--sheet) }
.spill { outline: 1.5px dashed var(--deep); outline-offset: -1px; background: var(--sheet); color: var(--deep) }

/* A word's labels go if its track is too thin or too short for them. The legend stays. */
.word span { opacity: calc(var(--labeled-tracks) + 1 - var(--words)) }
@container (max-width: 3rem) { .word span { opacity: 0 } }

li { --color: var(--soft-ink); --deep: var(--soft-ink) }
li i { width: 20px; height: 10px }

.stretch { background: repeating-linear-gradient(-45deg, var(--stripe) 0 2px, transparent 2px 7px) }
.stretch span { position: absolute; z-index: var(--above-edge); bottom: -10px; left: 0; padding: 0 7px; border-radius: 99px; color: var(--sheet); font-weight: 700; line-height: 18px }
.far span { right: 0; left: auto }

/* The second of two labels ends at the edge, or as far past it as it must to clear the first.
   --right is the distance from the container's left edge to the end of the stretch. */
.stretch + .stretch span { right: min(0px, var(--right) - 12em); left: auto }

.spare span { background: var(--soft-ink) }
.overflow span { background: var(--alarm) }
.overflow { box-shadow: inset 0 -3px var(--alarm) }

/* A widened gap isn't spare, so it has a ruler and no stripes. */
.widened { top: auto; bottom: 12px; justify-content: center; height: 20px; container-type: inline-size; background: linear-gradient(var(--soft-ink) 0 0) bottom / 100% 1.5px no-repeat; color: var(--soft-ink); font-weight: 700 }

/* The next round undoes this, so it mustn't look like overflow or spare space. */
.too-much { top: calc(100% + 1px); height: 3px; background: repeating-linear-gradient(90deg, var(--ink) 0 5px, transparent 0 8px) }

/* A number that's cut short would mislead, so one that doesn't fit is left to the sum below. */
@container (max-width: 4.75rem) { .name span { display: none } }
@container (max-width: 3rem) { .lane:not(.final) :is(.frozen, .held) .width { opacity: 0 } }
@container (max-width: 2.25rem) { .change { display: none } }
@container (max-width: 1.75rem) { .lane:not(.final) .width { opacity: 0 } }
@container (max-width: 3.2ch) { .hundreds span { opacity: 0 } }
@container (max-width: 2.1ch) { .widened span { opacity: 0 } }
@container (max-width: 1.125rem) { .name, .width { opacity: 0 } }

@media (max-width: 640px) {
  .widened { font-size: 0.7rem }
}
