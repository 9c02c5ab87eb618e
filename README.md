# How Boxes Share a Row

An essay to play with, about why one flexbox item shrinks while its neighbor refuses. Drag a
container's edge, and colored slices of spare or missing space pass between the boxes, round by
round. A box that hits a limit freezes, and the rest share again. Later sections add wrapping, and a
chart of the widths where behavior changes. The last is a sandbox, which gives the CSS for your own
row and keeps that row in the address, so that it can be shared.

The edge also moves with the arrow keys, Home and End, and Escape undoes a drag. "Play the rounds"
shows the sharing slowly.

It's written in Stet, whose pages are experimental. It has only been tried in Chromium.

    stet run --watch    # serves it, and needs Node 22.15 or later
    stet prove          # proves the claims
    stet test           # runs the tests, some of them in Chromium
    stet release        # writes the site to site/dist

## The rules

These are **proved** of the layout's numbers, whenever it returns an answer.

- **The pixels add up.** Widths and gaps are whole pixels, and with the spare space or the overflow
  they make the container's width. Space is only left over if every box is at its maximum or has no
  appetite. A line only overflows if every box is at its minimum or has no give. (line.stet)
- **No box breaks its limits,** in any round. (slot.stet)
- **The reason that's chosen for a width is the one that decided it.** A limit is only named if the
  box is at that limit, and its share would break it even at the rate that the others got in the
  end. A share is only named if it's within the limit, and the box is less than a pixel from its
  exact part of what the frozen boxes left. (reason.stet)
- **Wrapping loses no box and keeps their order.** A box only starts a line if its preferred width
  doesn't fit on the one before, and the preferred widths on a line of several boxes always fit.
  (wrapping.stet)

It's also proved that the rounds come to an end.

These are **only tested**.

- The layout doesn't panic, even on the largest row that the page allows.
- Which box gets an odd pixel, the round that a box is said to freeze in, and its share in that round.
- The words of each explanation, and all that's drawn: boxes, slices, sums and the chart.
- Behavior changes at every mark, and nowhere else.
- Every width is within a pixel of Chromium's own flexbox, on 24 random rows.
- The numbers in the essay, the controls, the CSS and the links.

## Choices

- A box has a fifth number, its *give* (`flex-shrink`). As in CSS, missing space is shared by give
  times preferred width, so that what a reader learns here holds on a real page.
- Shares are rounded down, and the odd pixels go to the largest fractions, leftmost first. So a box
  can now and then lose a pixel as its container gains one.
- A box freezes when its exact share goes *past* its limit. One that lands right on it has its share.
- A preferred width stays between its box's limits. Moving one of the three pushes the others along.
- A container is from 100 to 900 px wide, and holds one to six boxes. A maximum of 900 means none.
- A figure is drawn smaller than life on a narrow screen, or if its row is very long.

## The code

It's all in site/src. The rules have no vars or views, and build on each other in this order: box,
slot, rounding, sharing, row, line, wrapping and scene. From those, reason, explanation, slices, marks
and curves work out what to show. player.stet has a figure's state, and essay.stet has the words.

The page uses Stet's look, icons, tabs, toasts, extra/sortable, extra/code_view and the divider from
extra/panes. It leaves out these parts:

- `Panes`, since boxes have to overflow across the edge, and are drawn to a scale.
- widgets/range_slider, since a box has three widths that push each other along, and not two.
- extra/data_table, since each box is a card with sliders and a paragraph, and there's no table.
- widgets/tooltips, since every explanation is always on show.
