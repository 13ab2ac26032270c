import test_tabs { BrowserTab, css, wait }
import ./driving { FakeKeeper, choose, open_with, prompt, tap }
import ./lasting { Keeper }
import ./rules/fixtures { pilot }

with test_tabs, Keeper = FakeKeeper {}

fn upload(tab: BrowserTab, name: Str, contents: [u8]) {
  tab.add_file(name, "application/json", contents)
  tab.type(css("input[type=file]"), name)
  wait(1s)
}

test "the spreadsheet has the latest tap" {
  tab = open_with(pilot())
  tap(tab, 77, "Died")
  choose(tab, "Download", "Spreadsheet of cells (CSV)")
  file = tab.downloads()[0]
  expect file.name == "Pilot.csv" and file.text().contains("\n1bb,1,1b,Control,2,34,died,77,,,\r\n")
}

test "a backup opens beside newer work, and doesn't replace it" {
  tab = open_with(pilot())
  choose(tab, "Download", "Backup (JSON)")
  tap(tab, 77, "Died")
  upload(tab, "Pilot.json", tab.downloads()[0].body)
  expect tab.texts(css(".chooser")) == ["Pilot (2)"] and prompt(tab).contains("follow 1bb,")
  choose(tab, "Experiments", "Pilot")
  expect prompt(tab).contains("follow 3ba,")
}

test "another kind of file is turned away" {
  tab = open_with(pilot())
  upload(tab, "notes.json", "[1, 2]".bytes)
  expect tab.is_visible("“notes.json” isn't a backup from this page, or is damaged.")
  expect tab.texts(css(".chooser")) == ["Pilot"]
}
