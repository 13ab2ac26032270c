import json
import random
import test_tabs { BrowserTab, css, role, wait }
import ../driving {
  FakeKeeper, choose, display, notice, open_backup, open_page, open_title, open_with, pick,
  press_keys, prompt, reload, stored, tap, use_chromium,
}
import ../lasting { Keeper }
import ../rules/fixtures { empty, trial }
import ../rules/lives { Lives }

with test_tabs, Keeper = FakeKeeper {}

test "notes on its relatives are shown on the way back to a cell" {
  tab = open_with(empty())
  tab.click("Add a starting cell in Control")
  tab.type("Note on 1", "well B3")
  tap(tab, 10, "Divided")
  tap(tab, 30, "Divided")
  expect tab.value("Note on 1aa") == ""
  tab.type("Note on 1aa", "upper")
  tab.click("Reached the end")
  expect tab.texts(css(".clues li")) == ["Sister 1aa: upper", "Starting cell 1: well B3"]
}

test "the sister's note comes first, then the mother's, and then the starting cell's" {
  tab = open_with(trial())
  for (name, note) in [("4", "well B3"), ("4b", "lower")] {
    pick(tab, name)
    tab.type("Note on {name}", note)
  }

  tap(tab, 45, "Divided")
  tab.type("Note on 4ba", "round")
  tab.click("Reached the end")
  expect prompt(tab).contains("follow 4bb,")
  expect tab.texts(css(".clues li"))
    == ["Sister 4ba: round", "Mother 4b: lower", "Starting cell 4: well B3"]
}

test "typing a note presses no keys, and is undone as one step" {
  tab = open_with(empty())
  tab.click("Add a starting cell in Control")
  for key in ["e", "d", "5"] { tab.press_in("Note on 1", key) }
  expect (tab.value("Note on 1"), display(tab)) == ("ed5", "1")
  tab.press("enter")
  tab.press("ctrl+z")
  expect tab.value("Note on 1") == ""
  tab.press("e")
  expect notice(tab) == "1 reached the end."
}

test "a note that's typed over later comes back with undo" {
  tab = open_with(empty())
  tab.click("Add a starting cell in Control")
  for note in ["well B3", "40d"] {
    tab.type("Note on 1", note)
    tab.press("enter")
  }

  tab.click("Undo")
  expect tab.value("Note on 1") == "well B3"
}

// These need the browser's own undo, which the simulated one hasn't got.
fn open_in_chromium() -> BrowserTab {
  tab = open_with(trial())
  use_chromium(tab)
  tab
}

fn write(tab: BrowserTab, note: Str) {
  tab.type("Note on 4b", note)
  tab.press("enter")
}

test "undo and redo in the field bring nothing from another experiment's note" {
  tab = open_in_chromium()
  write(tab, "upper left")
  open_backup(tab, json.encode(trial()))
  reload(tab)
  write(tab, "round")
  choose(tab, "Experiments", "Trial")
  tab.click("Note on 4b")
  for key in ["ctrl+z", "ctrl+y"] { tab.press(key) }
  reload(tab)
  expect tab.value("Note on 4b") == "upper left"
  choose(tab, "Experiments", "Trial (2)")
  expect tab.value("Note on 4b") == "round"
}

test "undo and redo in the field don't repeat a note that the page's Undo has brought back" {
  tab = open_in_chromium()
  write(tab, "upper left")
  tab.press("ctrl+z")
  expect tab.value("Note on 4b") == ""
  tab.press("ctrl+shift+z")
  tab.click("Note on 4b")
  for key in ["ctrl+z", "ctrl+shift+z"] { tab.press(key) }
  expect tab.value("Note on 4b") == "upper left"
  reload(tab)
  expect tab.value("Note on 4b") == "upper left"
}

test "one undo too many in another field leaves the note alone" {
  tab = open_in_chromium()
  write(tab, "upper left")
  tab.click("Cells")
  search = css(".panel [type=search]")
  tab.press_in(search, "3")
  expect tab.value(search) == "3"
  for _ in 0..2 { tab.press("ctrl+z") }
  expect tab.value(search) == "" and tab.value("Note on 4b") == "upper left"
  reload(tab)
  expect tab.value("Note on 4b") == "upper left"
}

test "what has just been typed can be taken back and put back, a piece at a time" {
  tab = open_in_chromium()
  write(tab, "upper")
  tab.click("Note on 4b")
  tab.press("ctrl+a")
  press_keys(tab, "oops")
  for (key, note) in [
    ("z", "upper"), ("z", ""), ("y", "upper"), ("shift+z", "oops"), ("z", "upper"),
  ] {
    tab.press("ctrl+{key}")
    expect tab.value("Note on 4b") == note
  }

  reload(tab)
  expect tab.value("Note on 4b") == "upper"
}

type Step =
  | write
  | keys_in_field
  | keys_elsewhere
  | page_undo
  | other_cell
  | other_trial
  | other_tab

const field = "[aria-label^='Note on']"

// The experiment and the field's label, which together say whose note it is.
fn owner(tab: BrowserTab) -> (Text, Text) { (open_title(tab), tab.name_of(css(field))) }

// Whatever is typed is new, and then counts as a text that the note has had.
fn add_letter(tab: BrowserTab, letter: Char, edit had: Set<((Text, Text), Text)>) {
  before = tab.value(css(field))
  tab.press_in(css(field), "end")
  tab.press("{letter}")
  expect tab.value(css(field)) == "{before}{letter}"
  had.add((owner(tab), "{before}{letter}"))
  wait(1s)
}

test "whatever comes between, a note only ever holds a text that was written for its cell" {
  set_time_limit(120s)
  var rng = random.new(each(0..4)), had = Set<((Text, Text), Text)>()
  tab = open_in_chromium()
  open_backup(tab, json.encode(trial()))
  reload(tab)
  other = open_page()
  steps = Step.all[..] + [Step.write, :write, :keys_in_field]
  for letter in "abcdefghijklmnopqrstuvwxyz".chars {
    keys = List.filled_by(3, _ => ["ctrl+z", "ctrl+z", "ctrl+y", "ctrl+shift+z"][rng.below(4)])
    match steps[rng.below(steps.size)] {
      :write => add_letter(tab, letter, edit had)
      :keys_in_field => for key in keys { tab.press_in(css(field), key) }
      :keys_elsewhere => {
        before = tab.value(css(field))
        tab.click(role(:button, ["Help", "Experiments"][rng.below(2)]))
        for key in keys { tab.press(key) }
        tab.press("escape")
        expect tab.value(css(field)) == before
      }
      :page_undo => for key in keys { tab.press_in("Frame", key) }
      :other_cell => pick(tab, ["4a", "4b"][rng.below(2)])
      :other_trial => choose(tab, "Experiments", ["Trial", "Trial (2)"][rng.below(2)])
      :other_tab => add_letter(other, letter, edit had)
    }

    wait(1s)
    saved = stored(tab) else panic("nothing is saved")
    for life in Lives(saved).all {
      key = (saved.settings.title, "Note on {life.id.name()}")
      expect life.note == "" or had.has((key, life.note))
    }

    expect tab.value(css(field)) == "" or had.has((owner(tab), tab.value(css(field))))
  }
}
