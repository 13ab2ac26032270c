import test_tabs { BrowserTab, css, role, wait }
import ../driving {
  FakeKeeper, display, notice, open_page, open_with, prompt, reload, rows, spreadsheet, stored,
  swap_with,
}
import ../lasting { Keeper }
import ../rules/fixtures { finished, trial }

with test_tabs, Keeper = FakeKeeper {}

// Picks a cell of any family.
fn go_to(tab: BrowserTab, name: Str) {
  tab.click("Cells")
  tab.click(css("td button", text: name))
}

fn swap(tab: BrowserTab, name: Str, other: Str) {
  go_to(tab, name)
  swap_with(tab, other)
}

// The rows of a cell and her descendants.
fn line(tab: BrowserTab, name: Str) -> List<Text> {
  spreadsheet(tab).filter(row => row.starts_with(name))
}

fn living_at(tab: BrowserTab, frame: Int) -> List<Text> {
  tab.click("Living count")
  tab.type("Frame to count at", "{frame}")
  tab.texts(css("table[aria-label='Living cells'] tbody td:last-child"))
}

fn problem(tab: BrowserTab) -> Text { tab.texts(css("dialog .alert")).join("") }

test "two cells of different treatments trade their outcomes and descendants" {
  tab = open_with(trial())
  swap(tab, "1a", "3b")
  expect notice(tab) == "1a and 3b swapped."
  expect prompt(tab) == "Go to frame 30 and follow 4b, the second daughter of 4."
  expect line(tab, "1a") == ["1a,1,1,Control,1,10,reached the end,100,,,"]
  expect line(tab, "3b") == [
    "3b,3,3,Drug,1,20,divided,40,20,600.000,",
    "3ba,3,3b,Drug,2,40,died,70,,,",
    "3bb,3,3b,Drug,2,40,left the view,70,,,",
  ]
  expect spreadsheet(tab).size == 21
  tab.click("Treatments")
  cycles = rows(tab, "Cycle times")
  expect cycles[0].starts_with("Control | 2 | 1 | 22.5 h | – |")
  expect cycles[1].starts_with("Drug | 2 | 1 | 20.0 h | −11% |")
  expect living_at(tab, 60) == ["4", "5", "0"]
}

test "the two keep their notes, and the descendants take theirs along" {
  tab = open_with(trial())
  for (name, note) in [("1a", "upper"), ("3b", "by the scratch"), ("1aa", "round")] {
    go_to(tab, name)
    tab.type("Note on {name}", note)
  }

  swap(tab, "1a", "3b")
  expect spreadsheet(tab).filter(row => not row.ends_with(",")) == [
    "1a,1,1,Control,1,10,reached the end,100,,,upper",
    "3b,3,3,Drug,1,20,divided,40,20,600.000,by the scratch",
    "3ba,3,3b,Drug,2,40,died,70,,,round",
  ]
}

test "an unfinished cell hands over being unfinished" {
  tab = open_with(trial())
  swap_with(tab, " 1B ")
  expect notice(tab) == "4b and 1b swapped."
  expect prompt(tab) == "Go to frame 10 and follow 1b, the second daughter of 1."
  expect line(tab, "1b") == ["1b,1,1,Control,1,10,unfinished,,,,"]
  expect line(tab, "4b") == [
    "4b,4,4,Drug,1,30,divided,50,20,600.000,",
    "4ba,4,4b,Drug,2,50,divided,100,50,1500.000,",
    "4baa,4,4ba,Drug,3,100,reached the end,100,,,",
    "4bab,4,4ba,Drug,3,100,reached the end,100,,,",
    "4bb,4,4b,Drug,2,50,reached the end,100,,,",
  ]
  tab.click("Fates")
  fates = rows(tab, "Fates by treatment")
  expect fates[0].starts_with("Control | 5 | 2 | 1 |")
  expect fates[1].starts_with("Drug | 10 | 2 | 0 |")
}

fn figures(tab: BrowserTab) -> List<Text> {
  var all = List<Text>()
  for panel in ["Treatments", "Fates", "Sisters", "Living count"] {
    tab.click(panel)
    all.append(tab.texts(css(".panel table")))
  }

  all
}

test "swapping sisters changes no figure, and swapping them again gives back every cell" {
  tab = open_with(trial())
  (cells, tables) = (spreadsheet(tab), figures(tab))
  swap(tab, "1a", "1b")
  expect line(tab, "1a")[..2] == [
    "1a,1,1,Control,1,10,divided,50,40,1200.000,", "1aa,1,1a,Control,2,50,divided,100,50,1500.000,",
  ]
  expect line(tab, "1b") == [
    "1b,1,1,Control,1,10,divided,40,30,900.000,",
    "1ba,1,1b,Control,2,40,died,70,,,",
    "1bb,1,1b,Control,2,40,left the view,70,,,",
  ]
  expect figures(tab) == tables and tables.size == 6
  swap(tab, "1b", "1a")
  expect spreadsheet(tab) == cells
}

test "starting cells stay in their treatments" {
  tab = open_with(trial())
  swap(tab, "2", "5")
  expect line(tab, "2") == ["2,2,,Control,0,,died,15,,,"]
  expect line(tab, "5") == [
    "5,5,,Drug,0,,divided,70,,,",
    "5a,5,5,Drug,1,70,reached the end,100,,,",
    "5b,5,5,Drug,1,70,left the view,71,,,",
  ]
  expect living_at(tab, 100) == ["3", "5", "0"]
}

test "a swap is one step of Undo, and is saved" {
  tab = open_with(trial())
  before = spreadsheet(tab)
  swap(tab, "1a", "3b")
  after = spreadsheet(tab)
  tab.click("Undo")
  expect spreadsheet(tab) == before and prompt(tab).starts_with("Correcting 1a ")
  expect tab.is_disabled("Undo")
  tab.click("Redo")
  reload(tab)
  expect spreadsheet(tab) == after and after != before
}

test "undoing a swap of two like outcomes doesn't take back the tap before it" {
  tab = open_with(trial())
  tab.click("Reached the end")
  swap(tab, "4a", "3b")
  tab.click("Undo")
  expect prompt(tab).starts_with("Correcting 4a ")
  expect line(tab, "4b") == ["4b,4,4,Drug,1,30,reached the end,100,,,"]
}

test "a name or a swap that won't do gets a sentence, and changes nothing" {
  tab = open_with(trial())
  go_to(tab, "1a")
  tab.click("Swap with…")
  for (name, sentence) in [
    ("", "Enter the other cell's name first."),
    ("  ", "Enter the other cell's name first."),
    ("9", "There's no cell named “9”."),
    ("3bb", "There's no cell named “3bb”."),
    ("50d", "There's no cell named “50d”."),
    ("1a", "1a can't swap with itself, so enter another cell's name."),
    ("1", "1a descends from 1, so they can't be swapped."),
    ("1ab", "1ab descends from 1a, so they can't be swapped."),
    ("2a", "1a divided at frame 40 and 2a wasn't born until frame 70, so they can't be swapped."),
  ] {
    tab.type("The other cell's full name", name)
    tab.click("Swap")
    expect problem(tab) == sentence and tab.is_focused("The other cell's full name")
  }

  if each(false, true) { tab.press("escape") } else { tab.click("Cancel") }
  wait(1s)
  expect tab.count(css("dialog")) == 0 and stored(tab) == trial() and tab.is_disabled("Undo")
  expect prompt(tab).starts_with("Correcting 1a ") and display(tab) == "40"
}

test "another name can be tried after a refusal" {
  tab = open_with(trial())
  swap_with(tab, "5")
  expect problem(tab)
    == "5 died at frame 15 and 4b wasn't born until frame 30, so they can't be swapped."
  tab.type("The other cell's full name", "2")
  expect problem(tab) == ""
  tab.press("enter")
  expect notice(tab) == "4b and 2 swapped."
}

test "no key works the keypad while the name is asked for, and they all do afterward" {
  tab = open_with(trial())
  tab.double_click("Swap with…")
  for key in ["5", "0", "d"] { tab.press(key) }
  expect tab.value("The other cell's full name") == "50d"
  tab.click(css("dialog h2"))
  for key in ["6", "x", "e"] { tab.press(key) }
  tab.press_in("Cancel", "e")
  expect display(tab) == "30" and tab.is_disabled("Undo")

  tab.type("The other cell's full name", "1b")
  for key in ["enter", "space", "e"] { tab.press(key) }
  expect notice(tab) == "1b reached the end."
}

test "the keypad stays on a cell that a swap leaves unfinished" {
  tab = open_with(trial())
  swap(tab, "1a", "4b")
  expect prompt(tab) == "Go to frame 10 and follow 1a, the first daughter of 1."
}

test "with every branch finished, the swapped cell's family stays in sight" {
  tab = open_with(finished())
  expect not tab.is_visible("Swap with…")
  swap(tab, "1a", "3")
  expect prompt(tab).starts_with("Every branch is finished")
  expect tab.texts(css(".family hgroup > *")) == ["Family 1", "5 cells, 0 unfinished"]
  expect tab.attribute(css("[aria-label='Cell 1a']"), "data-tip") == "1a died at frame 70"
}

test "nothing is swapped if another tab has changed the experiment since the name was asked for" {
  (one, two) = (open_with(trial()), open_page())
  go_to(one, "1aa")
  one.click("Swap with…")
  one.type("The other cell's full name", "3b")
  swap(two, "1a", "1b")
  wait(1s)
  expected = spreadsheet(two)
  expect one.is_visible("Swap 1aa with…")
  one.click("Swap")
  wait(1s)
  expect one.is_visible("Another tab has changed this experiment, so nothing was swapped.")
  expect spreadsheet(one) == expected and spreadsheet(two) == expected
}

test "the dialog fits a phone, even with a long name in its sentence" {
  tab = open_with(trial())
  tab.resize(360, 740)
  swap_with(tab, "1{"ab".repeat(40)}")
  wait(1s)
  box = tab.bounding_box(css("dialog"))
  expect box.x >= 0.0 and box.x + box.width <= 360.0 and box.y + box.height <= 740.0
  expect not tab.overflows_horizontally(css("dialog"))
}

test "the help explains swapping" {
  tab = open_page()
  tab.click("Help")
  expect tab.has_text(role(:dialog), "press “Swap with…” and enter the other's name")
}
