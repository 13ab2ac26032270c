import test_tabs { BrowserTab, css, wait }
import ../driving { FakeKeeper, display, notice, open_with, percent, pick, prompt, tap }
import ../lasting { Keeper }
import ../rules/fixtures { empty, id, pilot }

with test_tabs, Keeper = FakeKeeper {}

// Pilot has frames 1 to 100, so frame n is (n - 1) / 99 of the way across.
fn span(tab: BrowserTab, name: Str) -> Text {
  line = "[aria-label='Cell {name}'] .life"
  "{percent(tab, line, "x1")} to {percent(tab, line, "x2")}"
}

fn height(tab: BrowserTab, name: Str, part: Str, attribute: Str) -> Text {
  percent(tab, "[aria-label='Cell {name}'] .{part}", attribute)
}

test "each line runs from its cell's birth to its end, and has the right mark" {
  tab = open_with(pilot())
  expect tab.texts(css(".family hgroup > *")) == ["Family 1", "11 cells, 1 unfinished"]
  expect ["1", "1b", "1ba", "1aba", "1abb", "1bb"].map(name => span(tab, name)) == [
    "0.0 to 9.1", "9.1 to 33.3", "33.3 to 39.4", "51.5 to 69.7", "51.5 to 100.0", "33.3 to 33.3",
  ]
  expect ["1ba", "1aba", "1abb"].map(
    it => tab.attribute(css("[aria-label='Cell {it}'] .mark"), "data-outcome") else ""
  ) == ["died", "left", "reached_end"]
  expect tab.texts(css(".scale text")) == ["20", "40", "60", "80", "100"]
  expect tab.count(css("[aria-label='Cell 1bb'][aria-current=true] .open")) == 1
  expect height(tab, "1b", "fork", "y1") == height(tab, "1ba", "life", "y1")
  expect height(tab, "1b", "fork", "y2") == height(tab, "1bb", "life", "y1")
}

test "the tree grows with a division, and its cursor follows the display" {
  tab = open_with(pilot())
  tap(tab, 67, "Divided")
  expect span(tab, "1bb") == "33.3 to 66.7"
  expect tab.texts(css(".family hgroup p")) == ["13 cells, 2 unfinished"]
  tab.click("Next frame")
  expect percent(tab, ".cursor", "x1") == "67.7"
  expect percent(tab, "[aria-current=true] .halo", "x2") == "67.7"
}

test "a division is corrected by picking its cell, but can't pass a daughter's event" {
  tab = open_with(pilot())
  pick(tab, "1b")
  expect prompt(tab) == "Correcting 1b It divided at frame 34. A tap replaces that."
  expect display(tab) == "34"
  tap(tab, 40, "Divided")
  expect notice(tab) == "1ba has an event at frame 40, so enter an earlier frame."
  tap(tab, 23, "Divided")
  expect span(tab, "1ba") == "22.2 to 39.4"
  expect prompt(tab) == "Stay at frame 23 and follow 1bb, the second daughter of 1b."
}

test "a correction that would remove descendants asks first" {
  tab = open_with(pilot())
  pick(tab, "1a")
  tab.click("Died")
  expect tab.is_visible("Remove the 6 descendants of 1a?")
  tab.click("Cancel")
  expect tab.texts(css(".family hgroup p")) == ["11 cells, 1 unfinished"]
  tab.click("Mark as unfinished")
  tab.click("Remove them")
  expect tab.texts(css(".family hgroup p")) == ["5 cells, 2 unfinished"]
  expect prompt(tab) == "Go to frame 10 and follow 1a, the first daughter of 1."
}

test "a correction asks if a daughter has only a note, and doesn't if she has nothing" {
  has_note = each(false, true)
  tab = open_with(pilot())
  tap(tab, 50, "Divided")
  if has_note { tab.type("Note on 1bba", "upper") }
  pick(tab, "1bb")
  tab.click("Died")
  expect tab.is_visible("Remove the 2 descendants of 1bb?") == has_note
  expect (notice(tab) == "1bb died at frame 50.") == not has_note
}

test "a correction can be called off" {
  tab = open_with(pilot())
  pick(tab, "1ba")
  tab.press("7")
  tab.press("escape")
  expect (prompt(tab), display(tab))
    == ("Go to frame 34 and follow 1bb, the second daughter of 1b.", "34")
  expect tab.is_disabled("Undo")
}

test "any waiting branch can be taken up, and the last one's family stays in sight" {
  tab = open_with(pilot())
  expect tab.texts(css(".waiting button")) == ["1bb from frame 34", "3ba from frame 80"]
  tab.click("3ba from frame 80")
  expect tab.texts(css(".family h2")) == ["Family 3"] and tab.value("Treatment") == "1"
  tab.click("Reached the end")
  tab.click("Reached the end")
  expect prompt(tab).starts_with("Every branch is finished")
  expect tab.texts(css(".family h2")) == ["Family 1"] and tab.is_disabled("Divided")
}

test "the prompt says to go on, if the next branch begins after the last event" {
  tab = open_with(pilot())
  tap(tab, 50, "Died")
  expect prompt(tab) == "Go on to frame 80 and follow 3ba, the first daughter of 3b."
}

test "the prompt says to stay, for a sister who was born in the last frame" {
  tab = open_with(pilot())
  tap(tab, 100, "Divided")
  tab.click("Reached the end")
  expect prompt(tab) == "Stay at frame 100 and follow 1bbb, the second daughter of 1bb."
}

test "a click on a cell's name picks it" {
  tab = open_with(pilot())
  tab.click(css("[aria-label='Cell 1aba'] text"))
  expect prompt(tab).starts_with("Correcting 1aba It left the view at frame 70.")
}

test "a family is started, moved to another treatment, removed and brought back" {
  tab = open_with(empty())
  expect prompt(tab) == "Pick a cell in frame 1 and add it as a starting cell, below."
  expect display(tab) == "1"
  tab.double_click("Add a starting cell in Drug")
  expect prompt(tab) == "Go to frame 1 and follow 1, a starting cell."
  tab.type("Treatment", "Control")
  tab.click("Remove this family")
  tab.click("Remove it")
  expect tab.count(css(".family")) == 0
  tab.click("Undo")
  expect tab.value("Treatment") == "0"
  tab.click("Undo")
  expect tab.value("Treatment") == "1"
}

test "a large family scrolls to the cell that's being followed" {
  var experiment = empty(), mother = id("1")
  experiment.add_family(1, 0)
  for frame in 2..=50 {
    experiment.record(mother, :divided(frame))
    experiment.record(mother.daughter(:a), :reached_end)
    mother = mother.daughter(:b)
  }

  tab = open_with(experiment)
  wait(1s)
  expect tab.bounding_box(css("[aria-current=true] .open"))
    .overlaps(tab.bounding_box(css("#tree-box")))
}
