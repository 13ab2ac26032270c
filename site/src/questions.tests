// What comes of an answer, when another tab has been at work since the question.
import test_tabs { BrowserTab, css, wait }
import ./driving {
  FakeKeeper, backup, change_setting, delete_experiment, open_page, open_with, pick, stored, tap,
}
import ./lasting { Keeper }
import ./rules/fixtures { pilot }

with test_tabs, Keeper = FakeKeeper {}

fn add_treatment(tab: BrowserTab, name: Str) {
  tab.click("Add a treatment")
  tab.type("Treatment 3", name)
  tab.click("Save")
}

test "a yes to removing a family isn't carried out on another experiment" {
  (one, two) = (open_with(pilot()), open_page())
  one.click("Remove this family")
  delete_experiment(two)
  wait(1s)
  one.click("Remove it")
  expect one.texts(css(".chooser, .family h2")) == ["Practice time-lapse", "Family 1"]
}

test "settings that were left open don't rename the treatment of another tab's family" {
  (one, two) = (open_with(pilot()), open_page())
  for tab in [one, two] { tab.click("Settings") }
  add_treatment(two, "Taxol")
  two.click("Add a starting cell in Taxol")
  wait(1s)
  add_treatment(one, "DMSO")
  wait(1s)
  expect stored(two)?.settings.treatment_name(2) == "Taxol" and one.value("Treatment 3") == "Taxol"
  one.type("Minutes per frame", "5")
  one.click("Save")
  wait(1s)
  expect stored(one)?.settings.film.minutes_per_frame == 5.0
}

test "an answer in a dialog takes away nothing that another tab did while it was open" {
  asked = each("family", "descendants", "experiment", "settings")
  meanwhile = each("tap", "settings", "delete")
  (one, two) = (open_with(pilot()), open_page())
  pick(one, "1b")
  if asked == "experiment" { one.click("Experiments") }
  (opener, answer) = match asked {
    "family" => ("Remove this family", "Remove it")
    "descendants" => ("Died", "Remove them")
    "experiment" => ("Delete this experiment…", "Delete")
    else => ("Settings", "Save")
  }

  one.click(opener)
  match meanwhile {
    "tap" => tap(two, 50, "Divided")
    "settings" => change_setting(two, "Minutes per frame", "5")
    else => delete_experiment(two)
  }

  wait(1s)
  before = backup(two)
  one.click(answer)
  wait(1s)
  expect backup(two) == before

  // She's told when her answer wasn't carried out.
  if asked != "settings" or meanwhile == "settings" {
    expect one.has_text(css("body"), "Another tab has changed")
  }
}
