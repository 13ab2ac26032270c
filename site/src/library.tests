// Which version a tab has open. two_versions.tests has the cases where there's a rival.
import json
import test_tabs { BrowserTab, css, wait }
import ./driving {
  FakeKeeper, choose, open_page, open_title, open_with, prompt, reload, stored, tap,
}
import ./lasting { Keeper }
import ./rules/fixtures { empty, id, pilot }

with test_tabs, Keeper = FakeKeeper {}

// What's on disk has moved on to a version that the tab can't read yet.
fn replace_version(tab: BrowserTab) {
  tab.store_file("experiments/first@2", "\{".bytes)
  tab.store_file("experiments/first", none)
  wait(1h)
}

test "a tab that's reloaded stays with its own experiment" {
  (one, two) = (open_with(pilot()), open_page())
  choose(two, "Experiments", "Practice time-lapse")
  reload(one)
  expect open_title(one) == "Pilot"
}

test "a tab keeps its experiment until the next version can be read, or it's deleted" {
  is_deleted = each(false, true)
  tab = open_with(pilot())
  always(() => prompt(tab).contains("follow 1bb,"), () => replace_version(tab))
  next = json.encode(empty(title: "Pilot"))
  tab.store_file("experiments/first@2", if is_deleted { none } else { next.bytes })
  wait(1s)
  expect open_title(tab) == if is_deleted { "Practice time-lapse" } else { "Pilot" }
  expect prompt(tab).contains(if is_deleted { "follow 1ab," } else { "Pick a cell" })
}

test "a tab that's behind takes a tap for its own experiment, and takes no yes to a removal" {
  tab = open_with(pilot())
  tab.click("Remove this family")
  replace_version(tab)
  tab.click("Remove it")
  expect tab.has_text(css("body"), "Another tab has changed")
  tap(tab, 77, "Died")
  wait(1s)
  var expected = pilot()
  expected.record(id("1bb"), :died(77))
  expect stored(tab) == expected and tab.stored_file("experiments/first@2") is not none
}
