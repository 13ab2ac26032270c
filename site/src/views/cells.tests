import test_tabs { css, wait }
import ../driving { FakeKeeper, display, open_with, press_keys, prompt, rows, stored, tap }
import ../lasting { Keeper }
import ../rules/fixtures { id, pilot, trial }

with test_tabs, Keeper = FakeKeeper {}

test "every cell has a row, which leads to the cell" {
  tab = open_with(pilot())
  tab.click("Cells")
  expect rows(tab, "Cells").size == 23
  expect rows(tab, "Cells")[..4] == [
    "1 | Control |  | 10 | divided |  | ",
    "1a | Control | 10 | 30 | divided | 10.0 h | ",
    "1aa | Control | 30 | 60 | divided | 15.0 h | ",
    "1aaa | Control | 60 | 100 | reached the end |  | ",
  ]
  tab.click("2b")
  expect tab.texts(css(".family h2")) == ["Family 2"] and prompt(tab).starts_with("Correcting 2b")
}

test "typing in an open list records nothing, and the keys work again once it's closed" {
  tab = open_with(trial())
  tap(tab, 45, "Divided")
  tab.click("Cells")
  for list in ["Filter by Outcome", "Filter by Treatment", "Columns"] {
    tab.click(list)
    press_keys(tab, "reached60x")
    tab.press("ctrl+z")
    tab.press("escape")
  }

  wait(1s)
  var expected = trial()
  expected.record(id("4b"), :divided(45))
  expect stored(tab) == expected and prompt(tab).contains("follow 4ba,") and display(tab) == "45"
  press_keys(tab, "60x")
  wait(1s)
  expected.record(id("4ba"), :died(60))
  expect stored(tab) == expected
}
