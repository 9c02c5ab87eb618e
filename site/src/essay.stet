// The essay's words. essay.tests compares the widths that they quote with their figures.
import ./address { set_off_from }
import ./lesson { Lesson }
import ./sandbox { Sandbox }
import ./scenes

pub view Opening() {
  <header id="opening">
    <h1>"How Boxes Share a Row"</h1>
    <p class="lede">
      "Why does one box shrink while its neighbor refuses? Drag the container’s edge, and watch "
      "every pixel get handed out."
    </p>
    <Lesson examples={scenes.opening}/>
    <div class="prose">
      <p>
        "You put three things in a row, make the window narrower, and one of them gets crushed "
        "while the one beside it doesn’t budge. It looks like a whim. It’s really a small, fair "
        "procedure, which the browser runs for every " <code>"display: flex"</code> " row."
      </p>
      <p>
        "Read each figure from the top down. First come the widths that the boxes start with. "
        "Then the difference is cut into colored slices, and passed along in rounds. At the "
        "bottom is the row that you’d see on a page. Let’s build that up one rule at a time."
      </p>
    </div>
  </header>
}

pub view Growing() {
  <section id="growing">
    <div class="prose">
      <h2>"Spare space goes by appetite"</h2>
      <p>
        "Unless a limit is in the way, a box starts at its " <dfn>"preferred width"</dfn> " ("
        <code>"flex-basis"</code> "). These three want 120, 240 and 100 pixels, and two gaps of "
        "10 bring that to 480. Whatever the container has beyond that is spare."
      </p>
      <p>
        "Each box also has an " <dfn>"appetite"</dfn> " (" <code>"flex-grow"</code> "), which "
        "is how many helpings of the spare space it asks for. Equal appetites don’t make equal "
        "boxes. They make equal " <em>"slices"</em> ", on top of what each box prefers."
      </p>
    </div>
    <Lesson examples={scenes.growing} knobs={[:preferred, :appetite]}/>
    <p class="aside">
      "Three boxes can’t split 100 pixels evenly. Here each share is rounded down, and the odd "
      "pixels go to the boxes that lost the most by it, or to the leftmost in a tie. That’s worked "
      "out afresh at every width, so a box can lose an odd pixel as its container gains one."
    </p>
  </section>
}

pub view Freezing() {
  <section id="freezing">
    <div class="prose">
      <h2>"A full box freezes"</h2>
      <p>
        "A box with a " <dfn>"maximum"</dfn> " (" <code>"max-width"</code> ") can be offered "
        "more than it can hold. It takes what fits and " <dfn class="icy">"freezes"</dfn> ": its "
        "width is settled, and it’s out of the sharing. A box that prefers more than its maximum "
        "is held there from the start."
      </p>
      <p>
        "What it left on its plate goes around again, to the boxes that are still hungry. That "
        "second helping can fill up another box, which starts a third round. If everyone "
        "freezes, the rest of the row just stays empty."
      </p>
    </div>
    <Lesson examples={scenes.freezing} knobs={[:maximum]}/>
    <p class="aside">
      "Space that no box takes is " <dfn>"left over"</dfn> ", and needn’t stay at the end. It can "
      "center the boxes, or go between them, which is how a header gets its logo at the left and "
      "its cart at the right (" <code>"justify-content"</code> "). No box’s width changes. To see "
      "that, pick “Browser defaults” in "
      <a href="#sandbox" on.click={set_off_from("freezing")}>"the last figure"</a>
      ", and try “Leftover space”."
    </p>
  </section>
}

pub view Shrinking() {
  <section id="shrinking">
    <div class="prose">
      <h2>"Missing space is a shared bill"</h2>
      <p>
        "When the boxes start out too wide, the slices run the other way, and appetite has "
        "no say at all. What counts now is a box’s " <dfn>"give"</dfn> " ("
        <code>"flex-shrink"</code> ") multiplied by its preferred width, less any padding."
      </p>
      <p>
        "So wide boxes pay more. Story wants three times as much as Menu, and gives up three "
        "times as much: 90 pixels to Menu’s 30. That keeps a small box from vanishing while a "
        "large one has barely noticed. A box whose give is 0 pays nothing."
      </p>
    </div>
    <Lesson examples={scenes.shrinking} knobs={[:preferred, :give]}/>
  </section>
}

pub view Refusing() {
  <section id="refusing">
    <div class="prose">
      <h2>"Why the neighbor refuses"</h2>
      <p>
        "A box stops paying at its " <dfn>"minimum"</dfn> " (" <code>"min-width"</code> "). It "
        "freezes there, and the rest of its bill goes to the others. That’s the whole mystery: "
        "the box that won’t shrink is stuck at a limit or has no give, and the box that’s being "
        "crushed is paying for both."
      </p>
      <p>
        "Keep squeezing. Below 450 pixels nobody in this row has anything left to give. The "
        "limits still hold, so the row " <dfn class="alarming">"overflows"</dfn> " its container."
      </p>
    </div>
    <Lesson examples={scenes.refusing} knobs={[:minimum]}/>
  </section>
}

pub view Columns() {
  <section id="columns">
    <div class="prose">
      <h2>"Equal columns, with a minimum"</h2>
      <p>
        "With " <code>"flex: 1"</code> ", every box prefers 0, so while the boxes are empty, equal "
        "slices do make equal boxes. Now give Menu a minimum of 200. Its "
        <dfn>"starting width"</dfn>
        " is its "
        "preferred width, brought within its limits, and starting widths decide whether a row "
        "grows or shrinks. But shares still count from the " <em>"preferred"</em> " width. So at "
        "740 pixels each column gets 240, and the minimum has no say."
      </p>
      <p>
        "At 500, a share is only 160. Menu freezes at its minimum, although the row is growing. "
        "That hands out 40 pixels too many, so the next round takes them back from the others. In "
        "the same way, a box that prefers more than its maximum can freeze there as a row shrinks."
      </p>
    </div>
    <Lesson examples={scenes.equal} knobs={[:minimum, :maximum]}/>
    <p class="aside">
      "What if some shares fall short of minimums while others pass maximums? The side that’s out "
      "by more pixels freezes, or both do in a tie. The other side is only " <dfn>"held"</dfn>
      " at its limits for that round, and then shares again."
    </p>
  </section>
}

pub view Inside() {
  <section id="inside">
    <div class="prose">
      <h2>"“But I never set a minimum!”"</h2>
      <p>
        "Your browser did. Until you set one, a box’s minimum is " <dfn>"auto"</dfn> ": the width "
        "of its " <dfn>"longest word"</dfn> ", plus any padding. A picture is one long word. Here "
        "are the equal columns at 500 pixels, with a word of 240 in Story. Its share is only 160, "
        "so it freezes at its word, and the others get 120 each."
      </p>
      <p>
        "Write " <code>"min-width: 0"</code> ", and the word lets go. Every column is 160, but the "
        "word is no shorter, so it " <dfn>"spills"</dfn> " by 80 pixels. That isn’t overflow. The "
        "boxes still fit their container, and none of them moves to make way."
      </p>
      <p>
        <dfn>"Padding"</dfn> " never lets go. A box can’t be narrower than its padding, so a "
        "preferred width of 0 counts as that much, and the share comes on top. Give Menu 30 pixels "
        "on each side, and the equal columns come to 200, 140 and 140."
      </p>
    </div>
    <Lesson examples={scenes.inside} knobs={[:minimum, :word, :padding]}/>
    <p class="aside">
      "A preferred width is auto too, until you set it. It’s then the width of the box’s "
      <dfn>"content"</dfn> " on one unbroken line, plus its padding. To see that, try “Browser "
      "defaults” in the last figure."
    </p>
  </section>
}

pub view Wrapping() {
  <section id="wrapping">
    <div class="prose">
      <h2>"Or start another line"</h2>
      <p>
        "With " <dfn>"wrapping"</dfn> " (" <code>"flex-wrap"</code> "), a box whose starting "
        "width doesn’t fit moves down a line. That’s decided before any sharing, so a box wraps "
        "even if a little shrinking would have made room. Only a box that’s alone ever shrinks."
      </p>
      <p>
        "Each line then shares its own space, with a strange result: a narrower container can "
        "make a box " <em>"wider"</em> ". Go from 740 pixels to 739, and Search jumps from 260 "
        "to 346, because Cart has left the table."
      </p>
    </div>
    <Lesson examples={scenes.wrapping}/>
  </section>
}

pub view Changing() {
  <section id="changing">
    <div class="prose">
      <h2>"The widths where things change"</h2>
      <p>
        "Most of the time, a drag only changes the numbers. But at a few widths the row changes "
        "its mind. Here’s our first row again, with a map of every width at once. A curve slopes "
        "while its box is sharing, lies flat while it’s frozen or held, and jumps at a wrap."
      </p>
      <p>
        "Where one curve goes flat, its neighbors get steeper to make up for it. These are the "
        "widths to check your own designs at, and the natural places for a breakpoint. Pick one, "
        "and then nudge the edge to either side. Each is also marked by a tick on the edge’s path."
      </p>
    </div>
    <Lesson examples={scenes.changing} knobs={[:minimum, :maximum]} has_map={true}/>
  </section>
}

pub view YourTurn() {
  <section id="sandbox">
    <div class="prose">
      <h2>"Now build your own"</h2>
      <p>
        "When a box next surprises you, ask three questions. Is space spare or missing? What’s "
        "this box’s share of it? And did a limit, a word or padding overrule that? If you have a "
        "row that’s puzzling you now, put its numbers in here."
      </p>
    </div>
    <Sandbox/>
    <p class="aside">
      "Widths here include padding, as they do with " <code>"box-sizing: border-box"</code> ". A "
      "real page can also have borders and margins, and a browser keeps fractions of a pixel. But "
      "it shares and freezes in the same way."
    </p>
  </section>
}
