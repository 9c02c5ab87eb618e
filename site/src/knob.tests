import test_tabs { open_tab }
import ./reading { control, enter }

with test_tabs

test "a slider holds a typed 135, and an arrow goes to the next multiple of 10" {
  tab = open_tab("/")
  (slider, field) =
    (control("sandbox", "Menu preferred"), control("sandbox", "Menu preferred, exactly"))
  for (arrow, next) in [("right", "140"), ("left", "130")] {
    enter(tab, field, "135")
    expect tab.value(slider) == "135"
    tab.press_in(slider, arrow)
    expect tab.value(slider) == next and tab.value(field) == next
  }
}
