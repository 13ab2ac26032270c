import test_tabs { css }
import ../driving { FakeKeeper, open_with, prompt, rows }
import ../lasting { Keeper }
import ../rules/fixtures { trial }

with test_tabs, Keeper = FakeKeeper {}

test "every cell has a row, which leads to the cell" {
  tab = open_with(trial())
  tab.click("Cells")
  expect rows(tab, "Cells").size == 23
  expect rows(tab, "Cells")[..4] == [
    "1 | Control |  | 10 | divided |  | ",
    "1a | Control | 10 | 30 | divided | 10.0 h | ",
    "1aa | Control | 30 | 60 | divided | 15.0 h | ",
    "1aaa | Control | 60 | 100 | reached the end |  | ",
  ]
  tab.click("2b")
  expect tab.texts(css(".family h2")) == ["Family 2"] and prompt(tab).starts_with("Correcting 2b")
}
