import test_tabs { css }
import ../driving { FakeKeeper, display, notice, open_with, tap }
import ../lasting { Keeper }
import ../rules/fixtures { empty }

with test_tabs, Keeper = FakeKeeper {}

test "notes on its relatives are shown on the way back to a cell" {
  tab = open_with(empty())
  tab.click("Add a starting cell in Control")
  tab.type("Note on 1", "well B3")
  tap(tab, 10, "Divided")
  tap(tab, 30, "Divided")
  expect tab.value("Note on 1aa") == ""
  tab.type("Note on 1aa", "upper")
  tab.click("Reached the end")
  expect tab.texts(css(".clues li")) == ["Sister 1aa: upper", "Starting cell 1: well B3"]
}

test "typing a note presses no keys, and is undone as one step" {
  tab = open_with(empty())
  tab.click("Add a starting cell in Control")
  for key in ["e", "d", "5"] { tab.press_in("Note on 1", key) }
  expect (tab.value("Note on 1"), display(tab)) == ("ed5", "1")
  tab.press("enter")
  tab.press("ctrl+z")
  expect tab.value("Note on 1") == ""
  tab.press("e")
  expect notice(tab) == "1 reached the end."
}

test "a note that's typed over later comes back with undo" {
  tab = open_with(empty())
  tab.click("Add a starting cell in Control")
  for note in ["well B3", "40d"] {
    tab.type("Note on 1", note)
    tab.press("enter")
  }

  tab.click("Undo")
  expect tab.value("Note on 1") == "well B3"
}
