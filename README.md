# How Boxes Share a Row

An essay to play with, about why one flexbox item shrinks while its neighbor refuses. Drag a
container's edge, and colored slices of spare or missing space pass between the boxes, round by
round. A box that hits a limit freezes, and the rest share again. Later sections add wrapping, and a
chart of the widths where behavior changes. The last is a sandbox, which gives the CSS for your own
row and keeps that row in the address, so that it can be shared.

The edge also moves with the arrow keys, Home and End, and Escape undoes a drag. "Play the rounds"
shows the sharing slowly.

It's written in Stet, whose pages are experimental. It has only been tried in Chromium.

    stet run --watch      # serves it, and needs Node 22.15 or later
    stet prove            # proves the claims
    stet test             # runs the tests, some of them in Chromium
    stet test --scripts   # also checks the CSS that the page gives, and that figures can be read
    stet release          # writes the site to site/dist

## Open questions

1. **Should a preferred width be allowed outside its limits?** Here a minimum pushes it along, so the
   common `flex: 1; min-width: 200px` can't be entered. In "Equal columns", a minimum of 200 on Menu
   gives 374, 173 and 173, where that CSS gives 240 each. Allowing it needs rounds in which a growing
   box freezes at its minimum.
2. **Did a limit decide a width if rounding would have given the same one?** Here it did, as in a
   browser. At 841, the first figure's Photo is frozen by a share of 140.5, yet would also be 300
   with no maximum. The alternative is to freeze on the rounded share.
3. **May a box lose a pixel as its container gains one?** The odd pixels go to the largest fractions,
   so in "Four rounds" Story goes from 52 to 51 between 370 and 371, with no mark. A rounding that
   never does this would be harder to explain.
4. **Is 900 px enough?** A larger width is cut to 900, and a maximum of 900 or more becomes none, so
   it's left out of the copied CSS. That only matters in a wider container than the page can show.
5. **Should boxes have padding?** A browser leaves it out of a shrinking box's weight. With 20 px on
   each side, "Each loses a fifth" comes to 124, 354 and 162, and not 120, 360 and 160.

## The rules

These are **proved** of the layout's numbers, for every row that the page allows. The layout always
ends, and never panics.

- **The pixels add up.** Widths and gaps are whole pixels. The boxes start at the container's left
  edge, with one gap between each two, and with the spare space or the overflow they make its width.
  Space is only left over if every box is at its maximum or has no appetite. A line only overflows
  if every box is at its minimum or has no give. (row.stet, line.stet)
- **No box breaks its limits,** in any round. (slot.stet)
- **The rounds lead from the preferred widths to the finished row,** with the same boxes, gap and
  container all the way. In each, the boxes that haven't frozen share what the frozen ones left. A
  box freezes in the first round whose share would break its limit, and stays at that limit. Until
  then it's less than a pixel from its share, and never moves back. Every round but the last
  freezes a box, and none is idle. (line.stet, sharing.stet)
- **Spare space goes by appetite, and missing space by give times preferred width.** (slot.stet,
  reason.stet)
- **The odd pixels go to the largest fractions,** leftmost first. (rounding.stet)
- **The reason that's chosen for a width is the one that decided it.** A limit is only named if the
  box is at that limit, and its exact share would break it even at the rate that the others got in
  the end. It comes with the round in which the box froze, and with what was shared in that round. A
  maximum of "none" is never named. A share is only named if it's within the limit, and the box is
  less than a pixel from its exact part of what the frozen boxes left. (reason.stet)
- **Wrapping loses no box and keeps their order.** Without it there's one line. With it, a box only
  starts a line if its preferred width doesn't fit on the one before, and the preferred widths on a
  line of several boxes always fit. So only a box that's alone shrinks or overflows. (scene.stet)
- **Adding, removing or changing a box leaves the rest of the row alone.** A box's other numbers
  only change when one width pushes another along. (scene.stet, box.stet)

It's also proved that no link, however damaged, makes the code that reads it panic.

**The proofs stop at the numbers.** None covers a sentence, a view or a handler.

No row has two boxes of one kind. That's proved of adding, removing and changing a box, and is
**checked at run time** when a link is read, the boxes are put in another order, or Undo swaps one.

These are **only tested**.

- Every line and round agrees with a plain model that calls none of the page's code, on generated
  rows. (model.tests, samples.tests)
- So do each explanation's numbers and words, each round's caption, and what each mark says.
- Behavior changes at every mark, and nowhere else, and the chart's curves are within 2 px of the
  true widths, also on generated rows.
- A figure draws the model's boxes, spare space, overflow and sums, and gives each card its own
  explanation, on 24 random rows. Where slices and the chart are drawn is tested on a few fixed rows.
- When the sandbox's CSS is copied into a blank page, Chromium gives it the figure's lines and gaps,
  and widths within a pixel. So does the sandbox's own real row. That's on 11 extreme rows and 120
  random ones, whose boxes have text but no padding, borders or margins. (test/copied_css.mjs)
- A box's width and its change are drawn whole or not at all, on two screens and at two font sizes.
  The drawings keep their colors in a high-contrast theme. (test/legible.mjs)
- The widths that the essay quotes, the controls, and that the focus stays in sight on a narrow screen.
- A link brings back its row, and the address follows the sandbox, though in a long drag it can lag
  by a fraction of a second. Undo loses no box's numbers.

## Choices

- A box has a fifth number, its *give* (`flex-shrink`). As in CSS, missing space is shared by give
  times preferred width, so that what a reader learns here holds on a real page.
- Shares are rounded down, and the odd pixels go to the largest fractions, leftmost first.
- A box freezes when its exact share goes *past* its limit. One that lands right on it has its share.
- A preferred width stays between its box's limits. Moving one of the three pushes the others along.
  They go back as it does, until something else changes the boxes.
- A mark tells of every line that keeps its boxes, and of each break. It leaves out what follows from
  a break, such as another box being pushed down.
- Removing a box or picking a starter offers an Undo for ten seconds. An Undo that replaces the
  reader's work offers one in turn.
- A container is from 100 to 900 px wide, and holds one to six boxes. A maximum of 900 means none.
- A figure is drawn smaller than life on a narrow screen, or if its row is very long.

## The code

It's all in site/src. The rules have no vars or views, and build on each other in this order: box,
slot, rounding, sharing, row, line, wrapping and scene. From those, reason, explanation, slices, marks
and curves work out what to show. player.stet has a figure's state, and essay.stet has the words.

The page uses Stet's look, icons, tabs, toasts, extra/sortable, extra/code_view and the divider from
extra/panes. It leaves out these parts:

- `Panes`, since boxes have to overflow across the edge, and are drawn to a scale.
- widgets/range_slider, since a box has three widths that push each other along, and not two.
- extra/data_table, since each box is a card with sliders and a paragraph, and there's no table.
- widgets/tooltips, since every explanation is always on show.
