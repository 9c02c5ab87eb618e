# Reviews

## 2027-01-08, at 9d61692

I found three bugs, all in the controls, and none in the layout or its explanations.

### What I tried

All of it was on the built page, in Chromium.

- 1,000 random links, against a flexbox model of my own, on screens from 320 to 1200 px. They had
  ties, zeros, auto widths, padding, wrapping and each choice for leftover space. Lines, widths,
  places, sums and the cards' reasons all agreed, and no words in the figure overlapped. I read one
  of each kind of caption and explanation that came up.
- 600 more, with the marks and curves checked at every container width, and the figure compared with
  the browser's own row. All agreed.
- Odd text in the fields, damaged links, double clicks, keys, Escape, a touch drag, reordering, and
  a change during a replay. A slider keeps up on a full row of six boxes.
- Undo after five removals, and from another panel. Reload, Back and Forward. A link that's copied
  right after a long drag has the right row, though the address lags by up to half a second.

### Bugs

**1. After a field has refused an entry, just passing through it turns auto off.**

- *Input.* In the sandbox, pick "Browser defaults", and set the container to 500. Type `auto` in
  Story's Minimum field, press Enter, and click elsewhere. The entry is refused, and auto is still
  ticked. Now Tab through that field, or click in it and out again, without typing. Then set Story's
  longest word to 300.
- *Right answer.* Auto stays on, since README.md has only a typed number or the slider turn it off.
  Story freezes at its word, at 320, and the row overflows by 120. That's what the same steps give
  without the refused entry.
- *What it did.* Leaving the field unticked auto and fixed the minimum at 120, with no message. Story
  is 200, its word spills by 120, and the CSS and the link have a minimum of 120 px.
- `150px` and `150.5` do the same, and so does the Preferred field, even if another starter is picked
  in between. In the figure "A long word", type `0px` as Story's minimum, press Tab, and click in the
  field and out. "Frozen at its longest word" becomes "Frozen at its minimum".

**2. Back doesn't return to the essay once the reader has done what the aside asks.**

- *Input.* Open the page with a bare address. Under "A full box freezes", follow the link "the last
  figure". Pick "Browser defaults", as the aside says, and press the browser's Back.
- *Right answer.* She's back at the aside, as she is if she changes nothing in the sandbox. The link
  skips six sections that she hasn't read yet.
- *What it did.* The page stays at the sandbox, with the aside about 7,000 px above the screen. Her
  row is kept, but that step of the history is used up.

**3. A field that refuses a fraction doesn't say why.**

- *Input.* Type `0.5` as Menu's appetite, or `150.5` as its maximum, and press Tab. Both are valid
  CSS, and the essay tells her to put her own row's numbers in.
- *Right answer.* A note beside the field says that it takes whole numbers. README.md says "If a
  field can't keep the number that was typed, a note beside it says why."
- *What it did.* The old number comes back, with no note. A bar at the foot of the screen says only
  "Menu appetite, exactly: This isn't valid." `150px` gets the same.

### For the owner to decide

- **Should Center or Between be able to rescale the figure?** README.md allows it, but the ticket
  says that the setting moves no mark. In
  `?row=800_10_nowrap_logo-120-0-900-0-1_story-100-0-100-0-1-600-600-0`, Between shrinks the drawn
  container from 800 to 522 px, and the tick moves 80 px on screen. The mark's number is the same.
- **Is the word the right limit to name when the maximum has cut an auto minimum?** In
  `?row=300_10_nowrap_story-0-auto-100-0-1-240-240-0`, the card says "its longest word holds it at
  100 px" of a 240 px word. Only its last line says that the maximum made it 100. README.md chooses
  this.
- **Should Undo keep the order?** From Logo, Menu and Cart, remove Logo and then Menu, and undo
  Logo's removal first. After both Undos the row is Menu, Logo, Cart. No number is lost.
- **Should a container's width count as the reader's work?** Set "An article" to 333 and pick another
  starter, and no Undo is offered. README.md says that picking a starter offers one.

## 2027-01-08, at d5a7073

A second look at the same code, where the first didn't go. I found three more bugs: two in leaving a
field by a click, and one in the chart's labels. None is in the layout's numbers. The first review's
bugs and questions are still open.

### What I tried

All of it was on the built page, in Chromium. A phone here is its touch emulation, 390 px wide.

- About 900 random steps with sliders, fields, the edge, reordering, adding, removing and Undo. After
  every eight, I compared the sandbox with a fresh load of its address. All 114 agreed on every
  word, field and drawing, across the three panels.
- Typing a number and going straight to another control, by mouse and by touch. Blank fields, signs,
  leading zeros and huge numbers.
- Two replaced rows undone in turn, an Undo under seven more toasts, and Undo with a card lifted.
  Copying the CSS before and after a change.
- Leaving the page and coming back with no cache, and a reload in the middle of the essay.
- A right-button drag, keys during a drag, and letting go outside the window. Clicks on the chart.
  Where the focus goes after Add and Remove.
- The chart from 320 to 1280 px wide, dark mode, a phone on its side, and a processor slowed six
  times. I checked the essay's numbers by hand.

### Bugs

**1. Typing a number and then unticking auto throws the number away, and leaves auto on.**

- *Input.* In the figure "A long word", type `0` as Story's minimum, without pressing Enter. Auto
  is still ticked beside it, so click that to untick it.
- *Right answer.* Auto is off, the minimum is 0, and the columns are 160 each, as they are after
  Enter. README.md says that typing a number turns auto off, and her click asked for the same.
- *What it did.* Auto ends up ticked, and the field is back at 240, with no message. The columns are
  still 120, 240 and 120, and Story is "Frozen at its longest word". So `min-width: 0`, which that
  section teaches, seems to do nothing.
- The sandbox does it too. In "Browser defaults", type `200` as Menu's preferred width and click its
  auto. Menu stays at 140, and unticking auto again gives 140, so the 200 is gone. A tap does the
  same as a click.

**2. "Copy a link" can do nothing right after a number is typed, so she pastes the old row.**

- *Input.* In the sandbox, pick "A site header", and click "Copy a link". Type `800` in the Container
  field, without pressing Enter, and click "Copy a link" again.
- *Right answer.* The clipboard has the row at 800, as it does if she presses Enter first.
- *What it did.* The row went to 800, but the button moved away in the middle of the click, and
  nothing was copied. The clipboard still has `?row=600_10_wrap_…`. The only sign is that no toast
  comes. A tap does the same.
- It doesn't need wrapping. At 1280 px, it happens with `400` in "Browser defaults" or "Four rounds",
  and on a phone with `300` in "An article".
- Other controls lose their click too. In "A site header", "The CSS" and "Play the rounds" do after a
  container of `300`, and "Center" does after `500` as Search's preferred width.

**3. On a phone, the chart prints the widths of close marks over each other.**

- *Input.* At 390 px, pick "Four rounds" in the sandbox, and open "The marks".
- *Right answer.* Each number that's under the chart can be read. Marking those widths is what the
  chart is for, and this row is one of the page's own starters.
- *What it did.* 245 covers half of 220 and runs into 290, and 265 overlaps 230. The five come out as
  two jumbles of digits. It's worse at 320 px. The list below the chart has the right numbers.

### For the owner to decide

- **Should scrolling a phone be able to change a box?** In "An article", put a finger on the middle
  of Menu's Minimum slider and swipe up. The page scrolls, but the minimum also goes from 100 to 450,
  and pushes the maximum from 160 to 450. The link follows, and there's no Undo. On an auto slider it
  turns auto off. A plain slider on a blank page does the same in this Chromium, but here sliders
  fill much of the screen. Try it on a real phone.
- **Should Stop stay where Play was?** In "Or start another line", "Play the rounds" opens the hidden
  rounds, which pushes the button, now Stop, about 250 px down from under the pointer.
