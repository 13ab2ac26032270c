import test_tabs { BrowserTab, css, role, wait }
import ../driving {
  FakeKeeper, change_setting, choose, display, notice, open_page, open_with, pick, prompt, reload,
  spreadsheet, stored, tap,
}
import ../lasting { Keeper }
import ../rules/fixtures { empty, finished, pilot, trial }

with test_tabs, Keeper = FakeKeeper {}

fn type_last_frame(tab: BrowserTab, frame: Int) {
  tab.click("Settings")
  tab.type("Last frame", "{frame}")
}

fn living_sum(tab: BrowserTab, frame: Int) -> List<Text> {
  tab.click("Living count")
  tab.type("Frame to count at", "{frame}")
  tab.texts(css(".sum b"))
}

const reopened_rows: List<Text> = [
  "1,1,,Control,0,,divided,40,,,",
  "1a,1,1,Control,1,40,unfinished,,,,upper",
  "1b,1,1,Control,1,40,divided,100,60,600.000,",
  "1ba,1,1b,Control,2,100,unfinished,,,,",
  "1bb,1,1b,Control,2,100,unfinished,,,,",
  "2,2,,Control,0,,unfinished,,,,",
  "3,3,,Control,0,,died,70,,,",
]

test "a later last frame reopens the cells that had reached the end" {
  is_reloaded = each(false, true)
  tab = open_with(finished())
  type_last_frame(tab, 150)
  expect tab.has_text(css(".alert"), "4 cells will be reopened")
  tab.click("Save")
  wait(1s)
  if is_reloaded { reload(tab) }
  expect spreadsheet(tab) == reopened_rows
  expect prompt(tab) == "Go to frame 40 and follow 1a, the first daughter of 1."
  expect display(tab) == "40" and living_sum(tab, 150) == ["3", "2", "1", "0", "4"]
  tap(tab, 120, "Divided")
  expect spreadsheet(tab).has("1a,1,1,Control,1,40,divided,120,80,800.000,upper")
  expect spreadsheet(tab).has("1b,1,1,Control,1,40,divided,100,60,600.000,")
  expect living_sum(tab, 119).last() == "4" and living_sum(tab, 120).last() == "5"
}

test "the new settings and the reopening are one step of Undo" {
  tab = open_with(finished())
  change_setting(tab, "Last frame", "150")
  wait(1s)
  tab.click("Undo")
  wait(1s)
  expect stored(tab) == finished() and tab.is_disabled("Undo")
  expect prompt(tab).starts_with("Every branch is finished")
  tab.click("Redo")
  wait(1s)
  expect stored(tab)?.settings.film.last_frame == 150 and spreadsheet(tab) == reopened_rows
}

test "settings that are canceled or refused reopen nothing" {
  tab = open_with(finished())
  type_last_frame(tab, 150)
  tab.click("Cancel")
  type_last_frame(tab, 150)
  tab.type("First frame", "40")
  tab.click("Save")
  expect tab.texts(role(:alert))
    == ["Family 1 has an event at frame 40, which these frames have no room for."]
  tab.click("Cancel")
  wait(1s)
  expect stored(tab) == finished() and tab.is_disabled("Undo")
}

test "no other change of settings reopens anything" {
  (field, text) = each(
    ("Name", "HeLa"),
    ("Minutes per frame", "5"),
    ("First frame", "2"),
    ("Treatment 1", "DMSO"),
  )
  tab = open_with(finished())
  tab.click("Settings")
  tab.type(field, text)
  expect tab.count(css(".alert")) == 0
  tab.click("Save")
  wait(1s)
  expect stored(tab)?.families == finished().families and stored(tab) != finished()
}

test "the keypad keeps its cell and its frame, though an earlier cell is reopened" {
  name = each("1bb", "1ba")
  tab = open_with(pilot())
  if name == "1ba" { pick(tab, name) }
  for digit in ["7", "7"] { tab.press(digit) }
  before = prompt(tab)
  change_setting(tab, "Last frame", "150")
  wait(1s)
  expect before.contains(name) and prompt(tab) == before and display(tab) == "77"
}

test "a frame that was typed after the last branch isn't taken for the first reopened cell" {
  tab = open_with(finished())
  tab.click("Add a starting cell in Control")
  for key in ["e", "7"] { tab.press(key) }
  change_setting(tab, "Last frame", "150")
  wait(1s)
  expect prompt(tab).starts_with("Go to frame 40 and follow 1a,") and display(tab) == "40"
}

test "the keypad no longer says that a reopened cell reached the end" {
  tab = open_with(pilot())
  tap(tab, 100, "Divided")
  tab.click("Reached the end")
  expect notice(tab) == "1bba reached the end."
  change_setting(tab, "Last frame", "150")
  wait(1s)
  expect prompt(tab).starts_with("Go to frame 100 and follow 1bbb,")
  expect notice(tab).starts_with("When something happens")
}

fn tick_box(frame: Int) -> Text { "I already watched them to frame {frame}" }

test "cells that were already watched stay finished, but only for that one change" {
  tab = open_with(finished())
  type_last_frame(tab, 150)
  tab.click(tick_box(150))
  expect tab.has_text(css(".alert"), "4 cells will stay finished")
  tab.click("Save")
  expect prompt(tab).starts_with("Every branch is finished")
  expect spreadsheet(tab)
    == reopened_rows.map(it => it.replace("unfinished,", "reached the end,150"))
  type_last_frame(tab, 200)
  expect not tab.is_checked(tick_box(200))
  tab.click("Save")
  expect spreadsheet(tab) == reopened_rows
}

test "a tick doesn't outlast its dialog, its frame or its cells" {
  meanwhile = each("cancel", "retype", "another tab")
  (tab, other) = (open_with(pilot()), open_page())
  type_last_frame(tab, 150)
  tab.click(tick_box(150))
  expect tab.is_checked(role(:checkbox))
  match meanwhile {
    "cancel" => {
      tab.click("Cancel")
      type_last_frame(tab, 150)
    }
    "retype" => tab.type("Last frame", "200")
    else => other.click("Reached the end")
  }

  wait(1s)
  expect not tab.is_checked(role(:checkbox))
  tab.click("Save")
  expect not spreadsheet(tab).any(row => row.contains("reached the end"))
}

test "there's no warning or tick box if no cell would be reopened" {
  tab = open_with(finished())
  change_setting(tab, "Last frame", "150")
  wait(1s)
  type_last_frame(tab, 200)
  expect tab.count(css(".alert, [type=checkbox]")) == 0
  tab.click("Save")
  tab.click("Reached the end")
  type_last_frame(tab, 120)
  expect tab.count(css(".alert, [type=checkbox]")) == 0
  tab.click("Save")
  expect spreadsheet(tab).has("1a,1,1,Control,1,40,reached the end,120,,,upper")
}

test "an earlier first frame is accepted, after a warning about the starting cells" {
  tab = open_with(finished())
  tab.click("Settings")
  tab.type("First frame", "0")
  expect tab.texts(css(".alert")) == ["3 starting cells will count as living from frame 0."]
  expect tab.count(role(:checkbox)) == 0
  tab.click("Save")
  wait(1s)
  expect stored(tab)?.settings.film.first_frame == 0
  expect prompt(tab).starts_with("Every branch is finished")
}

test "an experiment with no families, or a new one, has nothing to warn of" {
  is_new = each(false, true)
  tab = open_with(if is_new { finished() } else { empty() })
  if is_new { choose(tab, "Experiments", "New experiment…") } else { tab.click("Settings") }
  tab.type("First frame", "0")
  tab.type("Last frame", "150")
  expect tab.count(css(".alert, [type=checkbox]")) == 0
}

fn replace_taxol(tab: BrowserTab) {
  tab.click("Settings")
  tab.click("Remove treatment 3")
  tab.click("Add a treatment")
  tab.type("Treatment 3", "DMSO")
}

fn treatments(tab: BrowserTab) -> List<Text> { tab.texts(css(".starting button")) }

fn sixth_family(treatment: Str) -> List<Text> {
  [
    "6,6,,{treatment},0,,divided,20,,,",
    "6a,6,6,{treatment},1,20,unfinished,,,,",
    "6b,6,6,{treatment},1,20,unfinished,,,,",
  ]
}

test "a treatment that another tab has begun to use can be renamed, but not replaced" {
  (one, two) = (open_with(trial()), open_page())
  replace_taxol(one)
  two.click("Add a starting cell in Taxol")
  tap(two, 20, "Divided")
  wait(1s)
  before = stored(two)
  one.click("Save")
  wait(1s)
  expect stored(one) == before
  expect one.texts(role(:alert)) == ["“Taxol” can't be removed while a family has it."]
  one.click("Cancel")
  expect treatments(one) == ["Control", "Drug", "Taxol"]
  expect spreadsheet(one)[21..] == sixth_family("Taxol")
  change_setting(one, "Treatment 3", "Paclitaxel")
  expect spreadsheet(one)[21..] == sixth_family("Paclitaxel")
}

test "a treatment that nobody uses can be replaced, and its color goes to the new one" {
  tab = open_with(trial())
  replace_taxol(tab)
  tab.click("Save")
  expect treatments(tab) == ["Control", "Drug", "DMSO"]
  expect tab.attribute("Add a starting cell in DMSO", "data-hue") == "2"
}
