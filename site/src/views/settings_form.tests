import test_tabs { BrowserTab, css, role, wait }
import ../driving { choose, display, open_with, prompt, tap }
import ../rules/fixtures { finished }

with test_tabs

fn type_last_frame(tab: BrowserTab, frame: Int) {
  tab.click("Settings")
  tab.type("Last frame", "{frame}")
}

fn save_last_frame(tab: BrowserTab, frame: Int) {
  type_last_frame(tab, frame)
  tab.click("Save")
  wait(1s)
}

// The CSV's rows, without its headings.
fn spreadsheet(tab: BrowserTab) -> List<Text> {
  choose(tab, "Download", "Spreadsheet of cells (CSV)")
  file = tab.downloads().last() else panic("nothing was downloaded")
  file.text().lines()[1..].map(line => Text(line))
}

fn living_sum(tab: BrowserTab, frame: Int) -> List<Text> {
  tab.click("Living count")
  tab.type("Frame to count at", "{frame}")
  tab.texts(css(".sum b"))
}

const reopened_rows: List<Text> = [
  "1,1,,Control,0,,divided,40,,,",
  "1a,1,1,Control,1,40,unfinished,,,,upper",
  "1b,1,1,Control,1,40,divided,100,60,600.000,",
  "1ba,1,1b,Control,2,100,unfinished,,,,",
  "1bb,1,1b,Control,2,100,unfinished,,,,",
  "2,2,,Control,0,,unfinished,,,,",
  "3,3,,Control,0,,died,70,,,",
]

test "a later last frame reopens the cells that had reached the end" {
  is_reloaded = each(false, true)
  tab = open_with(finished())
  save_last_frame(tab, 150)
  if is_reloaded { tab.reload() }
  wait(1s)
  expect spreadsheet(tab) == reopened_rows
  expect prompt(tab) == "Go to frame 40 and follow 1a, the first daughter of 1."
  expect display(tab) == "40" and living_sum(tab, 150) == ["3", "2", "1", "0", "4"]
  tap(tab, 120, "Divided")
  expect spreadsheet(tab).has("1a,1,1,Control,1,40,divided,120,80,800.000,upper")
  expect spreadsheet(tab).has("1b,1,1,Control,1,40,divided,100,60,600.000,")
  expect living_sum(tab, 119).last() == "4" and living_sum(tab, 120).last() == "5"
}
