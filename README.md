# How Boxes Share a Row

This is an essay to play with, for a beginning web designer who can't tell why one flexbox item
shrinks while its neighbor refuses. She drags a container's edge, and colored slices of spare or
missing space pass between the boxes, round by round. A box that hits a limit freezes, and the rest
share again. Later sections add equal columns, long words, padding and wrapping.

A *figure* is one row to play with. Below it, each box has a *card*, which holds the box's numbers
and explains its width. A *mark* is a container width at which the row's behavior changes, and a
chart shows them all. The last figure is the *sandbox*, where she builds her own row and copies its
CSS, its HTML or a link to it. She can begin from a *starter*, which is a ready-made row.

## Try it

You need Stet, and Node 22.15 or later. This serves the page:

    stet run --watch

Then open
<http://127.0.0.1:8080/?row=600_10_nowrap_menu-100-0-130-1-1_story-200-0-900-1-1_photo-100-0-900-1-1#sandbox>.

Menu is **130** px wide, Story is **275** and Photo is **175**. They prefer 100, 200 and 100, and
there are two gaps of 10, so 180 px of the 600 px container are spare. Their appetites are equal, so
round 1 offers 60 to each. But Menu's maximum is 130, so it takes only 30 and freezes. In round 2,
Story and Photo split the 30 that it left, and so each gains 75 in all.

These are the other commands.

    stet prove            # proves the claims
    stet test             # runs the tests, some of them in Chromium
    stet test --scripts   # also checks the CSS that the page gives, and that figures can be read
    stet release          # writes the site to site/dist

## What is proved, and what is only tested

**The layout's numbers are proved,** for every row that the page allows. The pixels add up, no box
breaks its limits, and the reason that's chosen for a card is the one that decided the box's width.
In [the rules](#the-rules) below, each one that's proved is marked so, with the files that have its
claims.

**The proofs stop at the numbers.** None covers the page's sentences, drawings, marks or copied CSS.
Nor does any say when a field, a slider or a button changes the row, or which change it asks for.
All of that is **only tested**, in these ways.

- On generated rows, every line, round and place agrees with a plain model that calls none of the
  page's code. So do the explanations, the answers to a card's sums, the rounds' captions and what
  each mark says. (model.tests, explanation.tests, captions.tests, marks.tests)
- On generated rows, behavior changes at every mark and nowhere else, and the chart's curves are
  within 2 px of the true widths. (marks.tests, curves.tests)
- On 96 random rows, a figure draws the model's boxes, padding, words, spills, spare space, overflow
  and sums, and gives each card its own explanation. On the 24 that have Center or Between, each
  slice that a box gains is followed to that box. Other slices, the rulers, the ticks, the chart and
  the leftover space's caption and note are tested on a few fixed rows. (figure.tests and others)
- Chromium gives the copied CSS and HTML, and the sandbox's own real row, the figure's lines and
  gaps, and widths within a pixel. That's on 28 extreme rows and 340 random ones, of which 100 have
  content, padding and auto widths. A row with nothing auto is also tried with long text in its
  boxes. On 74 more with Center or Between, the places agree within 1.25 px. (test/css_*.mjs)
- A figure's words and numbers can be read on two screens, and a box's width and change at two font
  sizes. The focus is tried on narrow screens. (test/legible.mjs, test/painted.mjs, stage.tests)
- The controls follow their rules, by mouse and by Chromium's emulated touch. Straight after typing,
  the tests press the sandbox's buttons and switches, and one of each other kind of control. They
  scroll from every slider in the essay, on a sandbox card and for the gap, give refused entries to
  every kind of field, and go Back after five kinds of change. (typing.tests, slider.tests,
  field.tests, address.tests)
- A link brings back its row, and 600 links to rows of empty boxes show the same widths, rounds,
  reasons and marks as they always have. (link.tests, old_links.tests)
- The widths that the essay and the example above quote are the page's own. (essay.tests)

## The rules

### A row and its boxes

A container is from 100 to 900 px wide, and holds one to six boxes. A box has a *preferred width*, a
*minimum* and a *maximum*, which stop at 900 too. A maximum of 900 means none. It has an *appetite*
for spare space (`flex-grow`), and a *give* for missing space (`flex-shrink`). Both are shared as
they are in CSS, so that what a reader learns here holds on a real page.

A box also has *content*, which is its width on one unbroken line, a *longest word* and *padding*.
The first two stop at 800 px, and padding at 50 a side. Widths include the padding. Its field has
one side, and everywhere else "padding" means both together.

**Proved** in box.stet, slot.stet and scene.stet:

- An *auto* preferred width is the content plus padding. An auto minimum is the longest word plus
  padding, or the maximum if that's smaller. Replacing auto with the number that it came to leaves
  the preferred width and the limits as they were.
- A typed preferred width or minimum below the padding counts as the padding.
- A word *spills* by its width plus padding, less its box's finished width. With an auto minimum, it
  only spills if the maximum is too small for the word and the padding, and the box is then at that
  maximum.
- Adding, removing or changing a box leaves the rest of the row alone.
- Setting one of a box's numbers only changes another by pushing it along, and no further than it
  must. The minimum and the maximum push each other, as do the padding and the maximum, and the
  content and the word. An auto minimum pushes nothing.

A spill moves no box, and isn't the row's overflow. No row has two boxes of one kind. That's proved
of adding, removing and changing a box, and is **checked at run time** when a link is read, the
boxes are put in another order, or Undo swaps one.

### Wrapping and sharing

From here on, a preferred width and a minimum are the numbers that the rules above make of them. A
preferred width may lie outside its box's limits. Brought within them, it's the *starting width*. A
box's *share* is its exact part of the spare or missing space, before any rounding.

**Proved** in slot.stet, rounding.stet, sharing.stet, row.stet, line.stet, reason.stet and
scene.stet:

- Wrapping and sharing always finish, and never panic.
- Wrapping loses no box and keeps their order. Without it there's one line. With it, a box starts a
  line just when its starting width doesn't fit on the one before, and only a box that's alone
  shrinks or overflows.
- Widths and gaps are whole pixels, and there's one gap between each two boxes. With the spare space
  or the overflow, they make the container's width.
- No box breaks its limits, or is narrower than its padding, in any round.
- Starting widths decide whether a line grows, shrinks or fits. If it fits, every box keeps its
  starting width.
- Spare space goes by appetite, and missing space by give times the preferred width less padding.
  Shares count from the preferred widths. A box keeps its starting width if it prefers more than its
  maximum on a growing line, or less than its minimum on a shrinking one.
- The rounds lead from the starting widths to the finished row, with the same boxes, gap and
  container all the way.
  - In each round, the boxes that haven't frozen share what the frozen ones left.
  - A box stops at a limit that its share would break. Otherwise it gets its share, rounded up or
    down.
  - The boxes that stop then freeze, and stay at their limits. But if some stop at minimums and
    others at maximums, only the side that's out by more pixels freezes, or both do in a tie.
  - Every round but the last freezes a box, and the last freezes one or moves a pixel. Any other
    round is left out, as after some ties.
  - A round only undoes part of a box's move, or stops a box without freezing it, if some box on
    that line prefers a width outside its limits.
- In the finished row, shares are rounded down, and the odd pixels go to the largest fractions,
  leftmost first.
- Space is only left over if each box is at its maximum or has no appetite. A line only overflows if
  each box is at its minimum or has no give.

That rounding can cost a box a pixel as its container gains one, as it does Story in the starter
"Four rounds" from 370 to 371.

### Leftover space

*Leftover space* is the spare space that a line still has once the sharing is over. The sandbox has
three choices for where it goes. Every starter has the first, and so does every older link.

**Proved** in placing.stet and scene.stet:

- *At the end* leaves it after the last box.
- *Center* puts half before the first box and half after the last. Both parts are spare.
- *Between* spreads it evenly over the gaps. A box that's alone on its line stays at the left, with
  its spare space after it.
- It's placed in whole pixels, which still add up. The two halves, or the gaps, differ by a pixel at
  most, and the odd ones go to the left side or the leftmost gaps.
- A line with nothing left over starts at the left edge under all three, even if it overflows.
- No choice narrows a gap, pushes a box out of its container, or changes a line, a width or a round.

It's only tested that the choice moves no mark, and changes no card's words.

### What the page says

**Proved** in reason.stet, of the reason that's chosen for a card:

- A limit is only named if the box is at it. Either the box prefers a width beyond that limit and
  never moved, or it froze there. A maximum of "none" is never named.
- A freeze is given with its own round, and what was shared in that round. The box's exact share
  broke the limit then, and still would if it shared on the same terms as the last boxes to share.
  So a share that lands right on a limit doesn't freeze its box.
- A share is only named if it's within both limits, and the box got it, rounded up or down. So a
  limit that the share breaks is named even if rounding would have given the same width.
- A box is only said to keep its preferred width if that's the number in its field.
- The longest word is only named if the minimum is auto, and comes to more than the padding. It's
  named even if the maximum has cut that minimum down.
- The padding is only named if the box is just that wide, and no typed minimum is as large. So it's
  named for an auto minimum that's all padding, where `min-width: 0` wouldn't help. An auto minimum
  of 0 is just called a minimum.

These are only tested:

- A card tells of any cut that the maximum has made to an auto minimum.
- A box that's at a limit without freezing is called *held*, and has a lock.
- The first caption measures spare or missing space from the starting widths. Round 1 and the cards
  count it from the preferred widths of the boxes that share.
- The leftover space's caption follows the last round's, and shows even if the rounds are hidden. At
  the end has no caption. The row's sum counts what Between spreads as gaps.
- A mark tells of every line that keeps its boxes, and of each break. It leaves out what follows
  from a break, such as another box being pushed down, but always tells of a word that starts to
  spill. A pixel that's lost to rounding has no mark, unless it makes a word spill.

### The drawing

- A figure is drawn smaller than life on a narrow screen, or if its row or a spill is very long. A
  spill goes where its box does, so Center or Between can make a figure smaller.
- If a box prefers a width beyond its limits, or one below its padding, a ruler above the starting
  row shows that width.
- Only the finished row has its leftover space placed, and the last round's slices lead there.
- A word is drawn from the end of the left padding, on a track of its own. Its spill starts where
  the right padding does.
- A box's width, its change and a widened gap's number are drawn whole or not at all. A centered
  row's two labels keep apart, and a box of 0 px is marked in its color.
- In a figure at rest, the edge doesn't show through a caption, a slice's number, or a box's name or
  numbers.
- In a high-contrast theme, the drawings keep their colors and the buttons have outlines.
- On a phone, a sandbox card starts with its content, word and padding folded into one line. The
  focus stays in sight on a narrow screen.

### The controls

A row only changes when the reader asks, and never because she scrolled, moved through a field or
had an entry refused.

- **The edge** also moves with the arrow keys, Home and End, and Escape undoes a drag. A finger on
  the edge, or on a card's handle, drags that and doesn't scroll.
- **A slider** for a width holds any whole number, and moves to multiples of 10. A finger moves a
  slider by dragging sideways, and a tap on its track does nothing.
- **A typed number** takes effect at Enter, or when its field is left. If she leaves by pressing
  another control, the number takes effect and then that control acts, once. Auto and Stop do what
  they showed when she pressed them, whatever she has just typed.
- **A field** that can't keep the whole number that was typed has a note beside it that says why.
  Other text, such as `150px` or `150.5`, is refused, and a notice at the foot of the screen only
  says that it isn't valid.
- **Auto** is turned off by typing a number, even the one that's shown, or by moving the slider.
  Turning it on changes no other field.
- **A number that was pushed along** goes back as the one that pushed it does, until something else
  changes the boxes.
- **"Play the rounds"** shows the sharing slowly. If it opens hidden rounds, it may move its own
  button.
- **Undo** is offered for ten seconds after she removes a box or picks a starter, and loses no box's
  numbers. An Undo that replaces her work offers one in turn. A starter with only its container
  changed gets no Undo. Removals that are undone out of order may reorder the boxes.
- **Back** from the essay's link to "the last figure" returns to her place, and Forward to the
  sandbox, which keeps her row.

### Links and copied code

- The address follows the sandbox's row, so that it can be shared. A link only has a box's content,
  word and padding if the box isn't empty, so older links read the same.
- It's **proved** that no link, however damaged, makes the code that reads it panic. (link.stet)
- A maximum of none is left out of the CSS. At the end adds nothing to the CSS, or to a link.
- Center is copied as `safe center`, since a plain `center` would push half of an overflow past the
  left edge.
- The copied HTML has the container's width. Its stand-in for content is a grid column that runs
  from the word's width to the content's, since no text is the same width in every font.

## Limits

- Stet's pages are experimental. This one has only been tried in Chromium, and on no real phone.
- On a phone, the chart can print close marks' widths over each other, as in "Four rounds", though
  the list below it is right.
- A browser splits the odd pixels of leftover space, so with six boxes its places can differ from
  the figure's by up to 1.2 px.
- In a long drag, the address can lag by a fraction of a second.

## The code

The program is in site/src, where x.tests and x.css go with x.stet.

- **The rules** have no vars or views, and build on each other in this order: box, slot, rounding,
  sharing, row, placing, line, wrapping and scene. The longer lemmas are in site/src/proofs.
- **What to show** is worked out from those by reason, explanation, captions, slices, marks and
  curves. The words that differ between growing and shrinking are in terms.stet.
- **A figure** keeps its state in player.stet. stage.stet draws its container, rounds.stet its
  rounds, and lane.stet its strips and finished row. The heights that depend on each other are in
  site/heights.css. The essay's words are in essay.stet, and its rows in scenes.stet.
- **Every slider and number field** comes from slider.stet or field.stet. Before you add a control,
  read the top of typing.stet, which says what it has to do about a number that's just been typed.
- **Page tests** find controls with targets.tests, use them with acting.tests, and read the figure
  back with reading.tests. samples.tests makes random rows. The scripts in test/ check the built
  page.

The page uses Stet's look, icons, tabs, toasts, extra/sortable, extra/code_view and the divider from
extra/panes. It leaves out these parts:

- `Panes`, since boxes have to overflow across the edge, and are drawn to a scale.
- widgets/range_slider, since each limit has a field of its own, and some figures offer only one.
- extra/data_table, since each box is a card with sliders and a paragraph, and there's no table.
- widgets/tooltips, since every explanation is always on show.
