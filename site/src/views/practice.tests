import test_tabs { css }
import ../driving { display, notice, open_page, open_with }
import ../rules/fixtures { trial }

with test_tabs

test "the ringed cell can be followed to its division, and then the ring is on its daughter" {
  tab = open_page()
  tab.type("Practice frame", "60")
  expect display(tab) == "60"
  while tab.texts(css(".specimen .name")) == ["1ab"] { tab.press_in("Frame", "right") }
  expect tab.count(css("[data-look=round]")) >= 2
  tab.press("d")
  expect notice(tab).starts_with("1ab divided") and tab.texts(css(".specimen .name")) == ["1aba"]
}

test "only the practice experiment has a viewer" {
  expect open_page().is_visible("Try it on these made-up cells")
  expect not open_with(trial()).is_visible("Try it on these made-up cells")
}
