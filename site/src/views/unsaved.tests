import json
import test_tabs { BrowserTab, css, role, wait }
import ../driving {
  FakeKeeper, change_setting, choose, open_backup, open_page, open_with, prompt, reload, stored,
  stored_under, tap, use_chromium,
}
import ../lasting { Keeper }
import ../rules/experiment { Experiment }
import ../rules/fixtures { id, pilot }

with test_tabs, Keeper = FakeKeeper {}

fn is_warning(tab: BrowserTab) -> Bool {
  tab.texts(role(:alert)).any(it => it.starts_with("Your work isn't being saved."))
}

// Opens Pilot, fills the browser's storage, and then records that 1bb died.
fn open_with_unsaved_tap() -> BrowserTab {
  tab = open_with(pilot())
  tab.set_storage_full(true)
  tap(tab, 77, "Died")
  wait(1s)
  tab
}

fn pilot_with_tap() -> Experiment {
  var experiment = pilot()
  experiment.record(id("1bb"), :died(77))
  experiment
}

test "there's no warning while saving works" {
  tab = open_with(pilot())
  always(
    () => not is_warning(tab),
    () => {
      tap(tab, 77, "Died")
      wait(1s)
    },
  )
  expect stored(tab) == pilot_with_tap()
}

test "a failed save is announced, and neither time nor more taps take the warning away" {
  tab = open_with_unsaved_tap()
  use_chromium(tab)
  expect is_warning(tab) and not tab.is_visible("Dismiss")
  always(
    () => is_warning(tab),
    () => {
      wait(1h)
      tab.press("escape")
      tap(tab, 90, "Died")
      tab.click("Try saving again")
      choose(tab, "Experiments", "Practice time-lapse")
      wait(1s)
    },
  )
  expect stored_under(tab, "first") == pilot()
}

test "every kind of change is announced if it can't be saved" {
  change = each("note", "family", "treatment", "removal", "settings", "undo", "new", "backup")
  tab = open_with(pilot())
  tap(tab, 77, "Died")
  wait(1s)
  tab.set_storage_full(true)
  match change {
    "note" => tab.type("Note on 3ba", "upper")
    "family" => tab.click("Add a starting cell in Drug")
    "treatment" => tab.type("Treatment", "Control")
    "removal" => for label in ["Remove this family", "Remove it"] { tab.click(label) }
    "settings" => change_setting(tab, "Last frame", "150")
    "undo" => tab.click("Undo")
    "new" => {
      choose(tab, "Experiments", "New experiment…")
      tab.type("Name", "HeLa")
      tab.type("Last frame", "288")
      tab.type("Minutes per frame", "5")
      tab.click("Create")
    }
    else => open_backup(tab, json.encode(pilot()))
  }

  wait(1s)
  expect is_warning(tab)
}

test "the warning's backup has the work that wasn't saved" {
  tab = open_with_unsaved_tap()
  tab.click("Download a backup")
  expect json.decode<Experiment>(tab.downloads()[0].text()) == pilot_with_tap()
  expect is_warning(tab)
}

test "the browser asks before unsaved work is left, and what was saved before is still there" {
  tab = open_with_unsaved_tap()
  reload(tab)
  expect tab.browser_messages() == ["Leave site?"]
  expect prompt(tab).contains("follow 1bb,") and stored(tab) == pilot()
}

test "once there's room, the next save has everything, even if it's of another experiment" {
  is_elsewhere = each(false, true)
  is_tap = each(false, true)
  tab = open_with_unsaved_tap()
  if is_elsewhere { choose(tab, "Experiments", "Practice time-lapse") }
  tab.set_storage_full(false)
  tab.click(if is_tap { "Reached the end" } else { "Try saving again" })
  wait(1s)
  choose(tab, "Experiments", "Pilot")
  var expected = pilot_with_tap()
  if is_tap and not is_elsewhere { expected.record(id("3ba"), :reached_end) }
  expect stored(tab) == expected and not is_warning(tab)
  reload(tab)
  expect tab.browser_messages().is_empty()
}

test "a second spell of failed saves is announced too" {
  tab = open_with_unsaved_tap()
  tab.set_storage_full(false)
  tab.click("Try saving again")
  wait(1s)
  tab.set_storage_full(true)
  tap(tab, 90, "Died")
  wait(1s)
  expect is_warning(tab)
}

test "another tab's save doesn't silently take the place of unsaved work" {
  tab = open_with_unsaved_tap()
  tab.set_storage_full(false)
  other = open_page()
  tap(other, 50, "Left the view")
  wait(1s)
  expect is_warning(tab)
  tab.click("Download a backup")
  expect json.decode<Experiment>(tab.downloads()[0].text()) == pilot_with_tap()
}

test "the warning is in sight on a laptop and a phone, and doesn't move the keys" {
  (width, height) = each((1024, 700), (360, 740))
  tab = open_with(pilot())
  tab.resize(width, height)
  tab.set_storage_full(true)
  key = tab.bounding_box("Died")
  tab.press("e")
  wait(1s)
  warning = tab.bounding_box(css(".unsaved"))
  expect warning.y >= 0.0 and warning.y + warning.height <= F64(height)
  expect tab.bounding_box("Died") == key and not warning.overlaps(key)
  expect not tab.overflows_horizontally(css("html"))
}
