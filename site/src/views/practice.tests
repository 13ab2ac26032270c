import test_tabs { css, wait }
import ../driving { display, notice, open_page, open_with, pick, prompt, tap }
import ../rules/fixtures { pilot }

with test_tabs

test "the ringed cell can be followed to its division, and then the ring is on its daughter" {
  tab = open_page()
  tab.type("Practice frame", "60")
  expect display(tab) == "60"
  while tab.texts(css(".specimen .name")) == ["1ab"] { tab.press_in("Frame", "right") }
  expect tab.count(css("[data-look=round]")) >= 2
  tab.press("d")
  expect notice(tab).starts_with("1ab divided") and tab.texts(css(".specimen .name")) == ["1aba"]
}

test "a tenth family can be tracked, though it wasn't filmed" {
  tab = open_page()
  tab.click("Add a starting cell in Control")
  expect prompt(tab).contains("follow 10,") and tab.is_visible("Only families 1 to 9 were filmed.")
  tap(tab, 20, "Divided")
  expect prompt(tab).starts_with("Stay at frame 20 and follow 10a,")
}

test "only the practice experiment has a viewer" {
  expect open_page().is_visible("Try it on these made-up cells")
  expect not open_with(pilot()).is_visible("Try it on these made-up cells")
}

test "a newborn cell's name is beside its ring, and clear of its sister" {
  tab = open_page()
  pick(tab, each("1b", "1a"))
  tab.type("Practice frame", "8")
  wait(1s)
  name = tab.bounding_box(css(".specimen .name"))
  sisters = tab.bounding_boxes(css(".specimen .rounded"))
  expect sisters.size == 2 and not sisters.any(cell => cell.overlaps(name))
}
