import test_tabs { open_tab }
import ./reading { drawn_scoring_line, drawn_sky, drawn_yard }

with test_tabs

test "the first screen shows the opening yard under a low sky" {
  tab = open_tab("/")
  expect drawn_yard(tab) == "ec e ec e c ce c ce"
  expect drawn_sky(tab) == 5 and drawn_scoring_line(tab) == 4
  expect tab.is_visible("The sky stands at 5") and tab.is_visible("a tower of 4 scores")
}
