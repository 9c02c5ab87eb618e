# How Boxes Share a Row

An essay to play with, about why one flexbox item shrinks while its neighbor refuses. Drag a
container's edge, and colored slices of spare or missing space pass between the boxes, round by
round. A box that hits a limit freezes, and the rest share again. Later sections add equal columns
with a minimum, long words and padding, wrapping, and a chart of the widths where behavior changes.
The last is a sandbox, where you also choose where any leftover space goes. It gives the CSS and HTML
for your own row, and keeps that row in the address so that it can be shared.

The edge also moves with the arrow keys, Home and End, and Escape undoes a drag. "Play the rounds"
shows the sharing slowly.

It's written in Stet, whose pages are experimental. It has only been tried in Chromium.

    stet run --watch      # serves it, and needs Node 22.15 or later
    stet prove            # proves the claims
    stet test             # runs the tests, some of them in Chromium
    stet test --scripts   # also checks the CSS that the page gives, and that figures can be read
    stet release          # writes the site to site/dist

## The rules

A box has *content*, which is its width on one unbroken line, a *longest word*, and *padding*. Widths
include the padding. Its field has one side, and everywhere else "padding" means both together.

- An *auto* preferred width is the content plus padding.
- An auto minimum is the longest word plus padding, or the maximum if that's smaller.
- A typed preferred width or minimum below the padding counts as the padding.
- Missing space goes by give times the preferred width less padding.
- A word *spills* by its width plus padding, less its box's finished width. That moves no box, and
  isn't the row's overflow.

Once the sharing is over, each line's *leftover space* goes where the sandbox's setting says. That
changes no box's width, line, rounds or explanation, and moves no mark.

- *At the end* leaves it after the last box. Every starter has this, and so does every older link.
- *Center* puts half before the first box and half after the last. Both parts are spare.
- *Between* spreads it evenly over the gaps, and the sum counts it as gaps. A box that's alone on its
  line stays at the left, with its spare space after it.
- A line with nothing left over starts at the left edge under all three, even if it overflows.

A row only changes when the reader asks, and never because she scrolled, moved through a field or
had an entry refused.

- A typed number takes effect at Enter, or when its field is left. If she leaves by pressing another
  control, the number takes effect and then that control acts, once.
- Auto and Stop do what they showed when she pressed them, whatever she has just typed.
- A finger moves a slider by dragging sideways. **A tap on a slider's track does nothing.**
- Back from "the last figure" returns to her place in the essay, and Forward to the sandbox, which
  keeps her row.

Below, a preferred width and a minimum are the numbers that these rules make of them. A preferred
width may lie outside its box's limits. Brought within them, it's the *starting width*. A box's
*share* is its exact part of the spare or missing space, before any rounding.

These are **proved** of the layout's numbers, for every row that the page allows.

- **Wrapping and sharing always finish,** and never panic. (scene.stet)
- **The pixels add up.** Widths and gaps are whole pixels, and there's one gap between each two boxes.
  With the spare space or the overflow, they make the container's width, wherever the leftover space
  goes. (row.stet, placing.stet)
- **Space is only left over if no box can take it,** since each is at its maximum or has no appetite.
  A line only overflows if each box is at its minimum or has no give. (line.stet)
- **Leftover space goes where the rules above say.** The two halves, or the gaps, differ by a pixel
  at most. No choice narrows a gap, or pushes a box out of its container. (placing.stet)
- **That choice changes no line, width or round.** That it moves no mark, and changes no card's
  words, is only tested. (scene.stet)
- **Auto widths, padding and spills follow the rules above.** Replacing auto with the number that it
  came to leaves the preferred width and the limits as they were. (box.stet, slot.stet)
- **No box breaks its limits, or is narrower than its padding,** in any round. (slot.stet)
- **With an auto minimum, a word only spills if the box's maximum is too small** for the word and the
  padding. The box is then at that maximum. (slot.stet)
- **Starting widths decide whether a line grows, shrinks or fits.** If it fits, every box keeps its
  starting width. (line.stet)
- **Spare space goes by appetite, and missing space by give times preferred width less padding.**
  Shares count from the preferred widths. A box keeps its starting width if it prefers more than its
  maximum on a growing line, or less than its minimum on a shrinking one. (slot.stet, reason.stet)
- **The rounds lead from the starting widths to the finished row,** with the same boxes, gap and
  container all the way. (line.stet, sharing.stet)
  - In each round, the boxes that haven't frozen share what the frozen ones left.
  - A box stops at a limit that its share would break. Otherwise it gets its share, rounded up or
    down.
  - The boxes that stop then freeze, and stay at their limits. But if some stop at minimums and
    others at maximums, only the side that's out by more pixels freezes, or both do in a tie.
  - Every round but the last freezes a box, and the last freezes one or moves a pixel.
  - A round only undoes part of a box's move, or stops a box without freezing it, if some box on that
    line prefers a width outside its limits.
- **In the finished row, the odd pixels go to the largest fractions,** leftmost first.
  (rounding.stet, placing.stet)
- **The reason that's chosen for a box's card is the one that decided its width.** (reason.stet)
  - A limit is only named if the box is at it. Either the box prefers a width beyond that limit and
    never moved, or it froze there. A maximum of "none" is never named.
  - A freeze is given with its own round, and what was shared in that round. The box's share broke
    the limit then, and still would if it shared on the same terms as the last boxes to share.
  - A share is only named if it's within both limits, and the box got it, rounded up or down.
  - A box is only said to keep its preferred width if that's the number in its field.
  - The longest word is only named if the minimum is auto, and comes to more than the padding. It's
    named even if the maximum has cut that minimum down.
  - The padding is only named if the box is just that wide, and no typed minimum is as large.
- **Wrapping loses no box and keeps their order.** Without it there's one line. With it, a box starts
  a line just when its starting width doesn't fit on the one before, and only a box that's alone
  shrinks or overflows. (scene.stet)
- **Adding, removing or changing a box leaves the rest of the row alone.** Setting one of a box's
  numbers only changes another by pushing it along, and no further than it must. Bringing the pushed
  one back afterward is only tested. (scene.stet, box.stet)

It's also proved that no link, however damaged, makes the code that reads it panic.

**The proofs stop at the numbers.** None covers the page's sentences, drawings, marks or copied CSS.
Nor does any say when a field, a slider or a button changes the row, or which change it asks for.

No row has two boxes of one kind. That's proved of adding, removing and changing a box, and is
**checked at run time** when a link is read, the boxes are put in another order, or Undo swaps one.

These are **only tested**.

- Every line, round and place agrees with a plain model that calls none of the page's code, on
  generated rows. (model.tests, samples.tests)
- So do each explanation's numbers and words, the answers to a card's sums, each round's caption, and
  what each mark says.
- Behavior changes at every mark, and nowhere else, and the chart's curves are within 2 px of the
  true widths, also on generated rows.
- A figure draws the model's boxes, padding, words, spills, spare space, overflow and sums, and gives
  each card its own explanation, on 96 random rows. Of those, 24 have Center or Between, and there
  each slice that a box gains is also followed to that box. Where else slices, rulers, ticks and the
  chart are drawn is tested on a few fixed rows, as are the leftover space's caption and note.
- When the sandbox's CSS and HTML are copied into a blank page, Chromium gives them the figure's lines
  and gaps, and widths within a pixel. So does the sandbox's own real row. That's on 28 extreme rows
  and 340 random ones, of which 100 have content, padding and auto widths. A row with nothing auto is
  also tried with long text in its boxes. Another 74 rows have Center or Between, and their places
  agree within 1.25 px. (test/css_*.mjs)
- A box's width and its change are drawn whole or not at all, on two screens and at two font sizes.
  The drawings keep their colors in a high-contrast theme, and the buttons have outlines there.
  (test/legible.mjs)
- A box of 0 px is marked in its color, and in a figure at rest the edge doesn't show through a
  caption, a slice's number, or a box's name or numbers. A widened gap's number is drawn whole or
  not at all, and a centered row's two labels keep apart. (test/painted.mjs)
- 600 links to rows of empty boxes show the same widths, rounds, reasons and marks as they always
  have. (old_links.tests)
- The widths that the essay quotes, the controls, and that the focus stays in sight on a narrow screen.
- The rules above for the controls, by mouse and by Chromium's emulated touch, and on no real phone.
  - The sandbox's buttons and switches, and one of each other kind of control, act straight after
    typing as they do after Enter. Auto and Stop do what they showed. (typing.tests)
  - A swipe that scrolls changes nothing, from every slider in the essay and on a sandbox card, and
    from the gap's. (slider.tests)
  - No kind of field changes the row for a refused entry, or for a key that edits nothing.
    (knob.tests)
  - Back and Forward return to her places, after five kinds of change. (address.tests)
- A link brings back its row, and the address follows the sandbox, though in a long drag it can lag
  by a fraction of a second. Undo loses no box's numbers.

## Choices

- A box also has a *give* (`flex-shrink`). Missing space is shared as it is in CSS, so that what a
  reader learns here holds on a real page.
- Shares are rounded down, and the odd pixels go to the largest fractions, leftmost first. So a box
  can lose a pixel as its container gains one, as Story does in "Four rounds" from 370 to 371. That
  has no mark, unless it makes a word spill.
- A limit is named when the exact share *breaks* it, even if rounding would have given the same
  width. A box whose share lands right on its limit has its share.
- A round that would move no pixel and freeze no box is left out, as after some ties.
- A box that's at a limit without freezing is called *held*, and has a lock. If it prefers a width
  beyond its limits, a ruler above the starting row shows that width.
- The first caption measures spare or missing space from the starting widths. Round 1 and the cards
  count it from the preferred widths of the boxes that share.
- A minimum and a maximum push each other along. The pushed one goes back as the other does, until
  something else changes the boxes.
- A width's slider holds any whole number, and moves to multiples of 10.
- A mark tells of every line that keeps its boxes, and of each break. It leaves out what follows from
  a break, such as another box being pushed down. But it always tells of a word that starts to spill.
- Removing a box or picking a starter offers an Undo for ten seconds. An Undo that replaces the
  reader's work offers one in turn. A starter with only its container changed gets no Undo.
  Removals that are undone out of order may reorder the boxes.
- A replay that opens hidden rounds may move its own button.
- A finger on the container's edge, or on a card's handle, drags that and doesn't scroll.
- A container is from 100 to 900 px wide, and holds one to six boxes. A box's widths stop at 900 too.
  A maximum of 900 means none, and is left out of the copied CSS. If a field can't keep the whole
  number that was typed, a note beside it says why. Other text, such as `150px` or `150.5`, is
  refused, and a notice at the foot of the screen only says that it isn't valid.
- Content and a longest word stop at 800 px, and padding at 50 a side. The content and the word push
  each other along, and so do the padding and the maximum. An auto minimum pushes nothing.
- Typing a number, even the one that's shown, or moving the slider turns auto off. Turning it on
  changes no other field.
- An auto minimum that the maximum has cut down is still put down to the longest word, and the card
  tells of the cut. One that's all padding is put down to the padding, since `min-width: 0` wouldn't
  help. One of 0 is just called a minimum.
- A typed preferred width below the padding has a ruler, like one below the minimum.
- A word is drawn from the end of the left padding, on a track of its own. Its spill starts where the
  right padding does.
- On a phone, a sandbox card starts with its content, word and padding folded into one line.
- The stand-in for content is a grid column that runs from the word's width to the content's, since
  no text is the same width in every font. The copied HTML also has the container's width.
- A link only has a box's content, word and padding if it isn't empty, so older links read the same.
- A figure is drawn smaller than life on a narrow screen, or if its row or a spill is very long. A
  spill goes where its box does, so Center or Between can make a figure smaller.
- Leftover space is placed in whole pixels, and the odd ones go to the left side, or to the leftmost
  gaps. A browser splits them, so with six boxes its places can differ by up to 1.2 px.
- Only the finished row has its leftover space placed, and the last round's slices lead there. Its
  caption follows that round's, and shows even if the rounds are hidden. At the end has no caption.
- Center is copied as `safe center`, since a plain `center` would push half of an overflow past the
  left edge. At the end adds nothing to the CSS, or to a link.

## The code

It's all in site/src. The rules have no vars or views, and build on each other in this order: box,
slot, rounding, sharing, row, placing, line, wrapping and scene. From those, reason, explanation,
slices, marks and curves work out what to show. player.stet has a figure's state, and essay.stet has
the words. The longer lemmas are in site/src/proofs. Every slider is slider.stet's, and typing.stet
lists the kinds of element whose click a typed number waits for.

The page uses Stet's look, icons, tabs, toasts, extra/sortable, extra/code_view and the divider from
extra/panes. It leaves out these parts:

- `Panes`, since boxes have to overflow across the edge, and are drawn to a scale.
- widgets/range_slider, since each limit has a field of its own, and some figures offer only one.
- extra/data_table, since each box is a card with sliders and a paragraph, and there's no table.
- widgets/tooltips, since every explanation is always on show.
