import test_tabs
import ./driving {
  FakeKeeper, backup, choose, listed, open_backup, open_title, open_with, prompt, tap,
}
import ./lasting { Keeper }
import ./rules/fixtures { pilot, trial }

with test_tabs, Keeper = FakeKeeper {}

test "the spreadsheet has the latest tap" {
  tab = open_with(pilot())
  tap(tab, 77, "Died")
  choose(tab, "Download", "Spreadsheet of cells (CSV)")
  file = tab.downloads()[0]
  expect file.name == "Pilot.csv" and file.text().contains("\n1bb,1,1b,Control,2,34,died,77,,,\r\n")
}

test "a backup opens beside newer work, and doesn't replace it" {
  tab = open_with(pilot())
  earlier = backup(tab)
  tap(tab, 77, "Died")
  open_backup(tab, earlier)
  expect open_title(tab) == "Pilot (2)" and prompt(tab).contains("follow 1bb,")
  choose(tab, "Experiments", "Pilot")
  expect prompt(tab).contains("follow 3ba,")
}

test "a backup that's opened twice is numbered twice, and the last one is open" {
  tab = open_with(trial())
  contents = backup(tab)
  for _ in 0..2 { open_backup(tab, contents) }
  expect listed(tab) == ["Trial", "Trial (2)", "Trial (3)", "Practice time-lapse"]
  expect open_title(tab) == "Trial (3)"
}

test "another kind of file is turned away" {
  tab = open_with(pilot())
  open_backup(tab, "[1, 2]", name: "notes.json")
  expect tab.is_visible("“notes.json” isn't a backup from this page, or is damaged.")
  expect open_title(tab) == "Pilot"
}
