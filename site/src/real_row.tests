// The browser's own flexbox is a reference that shares none of this page's beliefs.
import test_tabs { BrowserTab, css, open_tab }
import ./link
import ./samples { filled_scene, random_scene }

fn drawn_widths(tab: BrowserTab, selector: Str) -> List<F64> {
  tab.bounding_boxes(css("#sandbox {selector}")).map(it => it.width)
}

test "every width is within a pixel of the browser's own" with test_tabs {
  set_time_limit(5m)
  tab = open_tab("/")
  is_filled = each(false, true)
  for seed in 0..24 {
    scene = if is_filled { filled_scene(seed) } else { random_scene(seed) }
    tab.visit("/?row={link.write(scene)}")
    tab.click("The CSS")
    ours = tab.texts(css("#sandbox .final .width")).filter_map(text => text.to_float())
    theirs = drawn_widths(tab, ".real-row > div")
    expect ours.size == scene.boxes.size and theirs.size == ours.size
    for i, width in ours { expect (width - theirs[i]).abs() < 1.0 }
  }
}

test "the CSS is that of the reader's own row" with test_tabs {
  tab = open_tab("/?row=500_8_nowrap_menu-120-100-160-2-3")
  tab.click("The CSS")
  expect tab.has_text(css("#sandbox .panel"), `.row { display: flex; gap: 8px; }`)
  expect tab.has_text(css("#sandbox .panel"), `.menu { flex: 2 3 120px; min-width: 100px;`)
}
