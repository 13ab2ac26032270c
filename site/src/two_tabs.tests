// What a tab shows while another one works, on the same experiment or on a different one.
import json
import test_tabs { css, wait }
import ./driving {
  FakeKeeper, change_setting, choose, delete_experiment, display, keypad, listed, notice,
  open_backup, open_page, open_title, open_with, pick, press_keys, prompt, reload,
  start_practice_over, stored, swap_with, tap,
}
import ./lasting { Keeper }
import ./rules/fixtures { empty, id, pilot, trial }

with test_tabs, Keeper = FakeKeeper {}

test "two tabs take turns, and neither undoes or overwrites the other's work" {
  is_hidden = each(false, true)
  (one, two) = (open_page(), open_page())
  tap(one, 90, "Divided")
  wait(1s)
  if is_hidden { one.hide() }
  tap(two, 100, "Died")
  wait(1s)
  one.show()
  expect one.is_disabled("Undo")
  expect prompt(one) == "Go to frame 90 and follow 1abb, the second daughter of 1ab."
}

test "a tab follows its experiment to a new name, and keeps its cell and the fields under Fates" {
  (one, two) = (open_with(trial()), open_page())
  tap(one, 45, "Divided")
  one.press("7")
  one.click("Fates")
  one.type("Born from frame", "10")
  wait(1s)
  change_setting(two, "Name", "HeLa")
  wait(1s)
  expect open_title(one) == "HeLa" and prompt(one).contains("follow 4ba,") and display(one) == "45"
  expect one.is_disabled("Undo") and one.value("Born from frame") == "10"
  expect listed(one) == ["HeLa", "Practice time-lapse"]
}

test "a frame that was typed for a cell which another tab finishes isn't recorded for any cell" {
  (one, two) = (open_with(pilot()), open_page())
  for key in ["9", "0"] { two.press(key) }
  one.press("e")
  two.press("x")
  wait(1s)
  var expected = pilot()
  expected.record(id("1bb"), :reached_end)
  expect stored(one) == expected
  expect notice(two) == "3ba was born at frame 80, so enter a later frame."
}

test "a frame that was typed for a cell goes when another tab removes her family" {
  (one, two) = (open_with(trial()), open_page())
  one.click("Add a starting cell in Control")
  press_keys(one, "95")
  wait(1s)
  for label in ["6 from frame 1", "Remove this family", "Remove it"] { two.click(label) }
  wait(1s)
  expect prompt(one).contains("follow 4b,") and display(one) == "30"
  one.press("x")
  wait(1s)
  expect notice(one) == "4b was born at frame 30, so enter a later frame."
  expect stored(one) == trial()
}

test "a frame that was typed for a cell goes when another tab's swap gives her name to another" {
  (one, two) = (open_with(trial()), open_page())
  tap(one, 45, "Divided")
  one.click("Add a starting cell in Control")
  tap(one, 60, "Divided")
  one.click("4ba from frame 45")
  press_keys(one, "95")
  wait(1s)
  two.click("6a from frame 60")
  pick(two, "6")
  swap_with(two, "4b")
  wait(1s)
  expect prompt(one).contains("follow 4ba,") and display(one) == "60"
}

test "when another tab deletes the experiment, the practice is as a fresh load shows it" {
  (one, two) = (open_with(trial()), open_page())
  one.click("All trees")
  one.click(css("[aria-label='Family 1']"))
  pick(one, "1bb")
  tap(one, 77, "Divided")
  one.press("9")
  expect notice(one) == "1bb divided at frame 77."
  wait(1s)
  delete_experiment(two)
  wait(1s)
  expect one.screen() == open_page().screen()
}

test "whatever another tab does to the open experiment, the typed frame and the notice go" {
  set_time_limit(120s)
  work = each("tap", "note", "treat", "add", "remove", "swap", "settings", "delete")
  is_practising = each(false, true)
  (one, two) = (if is_practising { open_page() } else { open_with(pilot()) }, open_page())
  tap(one, 99, "Divided")
  wait(1s)
  one.press("7")
  expect display(one) == "7"
  match work {
    "tap" => two.press("e")
    "note" => two.type(css("[aria-label^='Note on']"), "round")
    "treat" => two.press_in("Treatment", "down")
    "add" => two.click(css(".starting button:first-of-type"))
    "remove" => for label in ["Remove this family", "Remove it"] { two.click(label) }
    "swap" => swap_with(two, if is_practising { "1abb" } else { "1bbb" })
    "settings" => change_setting(two, "Name", "Renamed")
    _ if is_practising => start_practice_over(two)
    else => delete_experiment(two)
  }

  wait(1s)
  expect prompt(one).starts_with("Go to frame {display(one)} and")
  expect notice(one).starts_with("When something happens")
  if work == "delete" { expect keypad(one) == keypad(open_page()) }
}

test "two tabs that tap one straight after the other in different experiments lose nothing" {
  one = open_with(pilot())
  two = open_page()
  choose(two, "Experiments", "Practice time-lapse")
  for tab in [one, two] { tab.press("e") }
  wait(1s)
  expect prompt(one).contains("follow 3ba,") and prompt(two).contains("follow 1b,")
  reload(two)
  expect prompt(two).contains("follow 1b,")
  choose(two, "Experiments", "Pilot")
  expect prompt(two).contains("follow 3ba,")
}

test "a tap in another experiment doesn't call off a correction, or empty Undo" {
  (one, two) = (open_with(pilot()), open_page())
  choose(two, "Experiments", "Practice time-lapse")
  one.press("e")
  pick(one, "3aa")
  two.press("e")
  wait(1s)
  expect prompt(one).starts_with("Correcting 3aa") and not one.is_disabled("Undo")
}

test "nothing that's done to another experiment shows in a tab, even after a reload" {
  elsewhere = each("open", "tap", "start over", "add", "delete")
  has_worked = each(false, true)
  open_with(pilot()).close()
  (one, two) = (open_page(), open_page())
  if has_worked { one.click("Add a starting cell in Drug") }
  one.click("1bb from frame 34")
  pick(one, "1ba")
  one.press("7")
  wait(1s)
  (screen, waiting) = (one.screen(), one.texts(css(".waiting button")))

  choose(two, "Experiments", "Practice time-lapse")
  if elsewhere is "tap" | "start over" { two.press("e") }
  if elsewhere == "start over" { start_practice_over(two) }

  if elsewhere is "add" | "delete" { open_backup(two, json.encode(empty(title: "Pilot"))) }

  if elsewhere == "delete" { delete_experiment(two) }

  wait(1s)
  expect one.screen() == screen
  reload(one)
  expect one.texts(css(".waiting button")) == waiting
}
