import test_tabs { css, role, wait }
import ../driving {
  FakeKeeper, choose, delete_experiment, notice, open_page, open_title, open_with, prompt, reload,
  start_practice_over, tap,
}
import ../lasting { Keeper }
import ../rules/fixtures { pilot }

with test_tabs, Keeper = FakeKeeper {}

test "an experiment is set up, with its mistakes pointed out, and is open after a reload" {
  tab = open_page()
  choose(tab, "Experiments", "New experiment…")
  tab.type("Name", "HeLa, 8 January")
  tab.type("First frame", "0")
  tab.click("Create")
  expect tab.texts(role(:alert)) == ["Enter the last frame, from 0 to 999,999."]
  tab.type("Last frame", "288")
  tab.type("Minutes per frame", "7.5")
  tab.click("Add a treatment")
  expect tab.is_focused("Treatment 2")
  tab.type("Treatment 2", "Taxol")
  tab.click("Create")
  tab.click("Add a starting cell in Taxol")
  reload(tab)
  expect open_title(tab) == "HeLa, 8 January"
  expect prompt(tab) == "Go to frame 0 and follow 1, a starting cell."
}

test "settings can't strand what's recorded, and a canceled change is forgotten" {
  tab = open_with(pilot())
  tab.click("Settings")
  expect tab.is_disabled("Remove treatment 2")
  tab.type("Last frame", "99")
  tab.click("Save")
  expect tab.texts(role(:alert))
    == ["Family 3 has an event at frame 100, which these frames have no room for."]
  tab.click("Cancel")
  tab.click("Settings")
  expect tab.value("Last frame") == "100"
  tab.type("Last frame", "150")
  expect tab.is_visible("6 cells will be reopened, having reached only the old end at frame 100.")
  tab.click("Save")
  tap(tab, 150, "Died")
  expect notice(tab) == "1bb died at frame 150."
}

test "undo doesn't reach from one experiment into another" {
  tab = open_with(pilot())
  tap(tab, 50, "Died")
  choose(tab, "Experiments", "Practice time-lapse")
  expect tab.is_disabled("Undo") and prompt(tab).contains("follow 1ab,")
  choose(tab, "Experiments", "Pilot")
  expect prompt(tab).contains("follow 3ba,")
}

test "an experiment is deleted only after a yes, and the practice can be started over" {
  tab = open_with(pilot())
  choose(tab, "Experiments", "Delete this experiment…")
  tab.click("Cancel")
  expect open_title(tab) == "Pilot"
  delete_experiment(tab)
  expect open_title(tab) == "Practice time-lapse"
  tab.click("Reached the end")
  start_practice_over(tab)
  expect prompt(tab).contains("follow 1ab,")
}

test "the keypad's keys do nothing in a dialog or a menu" {
  tab = open_with(pilot())
  for opener in ["Help", "Experiments"] {
    tab.click(opener)
    tab.press("e")
    tab.press("escape")
    expect tab.is_disabled("Undo")
  }
}

test "a saved experiment that can't be read is mentioned, and left alone" {
  tab = open_page()
  expect tab.count(css(".alert")) == 0
  tab.store_file("experiments/damaged", "\{".bytes)
  wait(1s)
  tab.click("Reached the end")
  wait(1s)
  expect tab.count(css(".alert")) == 1 and tab.stored_file("experiments/damaged")?.text() == "\{"
}

test "the help rules out cells that wander in, and advises backups" {
  tab = open_page()
  tab.click("Help")
  for advice in [
    "wanders into view can't be recorded",
    "Don't add it as a starting cell",
    "download a backup",
  ] {
    expect tab.has_text(role(:dialog), advice)
  }
}
