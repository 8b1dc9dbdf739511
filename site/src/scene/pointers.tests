import test_tabs { BrowserTab, css }
import ../rules/samples { narrow_win }
import ../testing/opening { open_played }

with test_tabs

fn ring(tab: BrowserTab) -> List<Text> {
  ["x", "y", "height"].filter_map(name => tab.attribute(css(".ring"), name))
}

test "a carry's load is ringed, and an arrow leads to where it was set down" {
  tab = open_played(narrow_win())

  // Move 4 carries 2 from G to F. G's middle is at 635 and F's at 553, and a level is 46 high.
  tab.click(css("#entry-3 button"))
  expect ring(tab) == ["596", "508", "97"]
  expect tab.attribute(css(".preview"), "transform") == "translate(553 0)"
  expect tab.texts(css(".preview.scores")) == ["4"] and tab.count(css(".ghost-mortar")) == 2
  expect tab.attribute(css(".arrow .core"), "d") == "M635 535Q621 443 579 443m14 -12l-14 12l14 12"
  expect tab.texts(css(".height")) == ["2", "1", "2", "1", "1", "1"]

  // Move 8 carries 2 from C to D.
  tab.click(css("#entry-7 button"))
  expect ring(tab) == ["268", "508", "97"]
  expect tab.attribute(css(".preview"), "transform") == "translate(389 0)"
  tab.press("escape")
  expect tab.count(css(".pointers, .preview")) == 0
}

test "a bump has arrows up to the sky, and its player's pestle is thrown" {
  tab = open_played(narrow_win())
  tab.click(css("#entry-5 button"))
  expect tab.count(css(".arrow")) == 4 and tab.count(css(".ring, .preview")) == 0
  expect tab.count(css(".striking")) == 1 and tab.count(css(".striking.ebony")) == 1
  tab.press("right")
  expect tab.count(css(".striking")) == 0 and tab.count(css(".arrow")) == 1
}
