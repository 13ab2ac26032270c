// What's left in the browser when several tabs have been saving.
import json
import test_tabs { BrowserTab, css, wait }
import ./driving { choose, open_page, open_with, tap }
import ./rules/fixtures { id, trial }

with test_tabs

// All that a new tab offers, apart from the practice experiment.
fn own_experiments() -> List<Experiment> {
  tab = open_page()
  tab.click("Experiments")
  count = tab.count(css("[role=menuitemradio]"))
  tab.press("escape")
  for position in 1..count {
    tab.click("Experiments")
    tab.click(css("[role=menuitemradio]:nth-child({position})"))
    choose(tab, "Download", "Backup (JSON)")
  }

  tab.downloads().map(file => json.decode<Experiment>(file.text()))
}

// The first tab couldn't save that 1bb died, and the second has since saved that it divided.
fn tabs_that_disagree() -> (BrowserTab, BrowserTab) {
  one = open_with(trial())
  one.set_storage_full(true)
  tap(one, 77, "Died")
  wait(1s)
  one.set_storage_full(false)
  two = open_page()
  tap(two, 50, "Divided")
  wait(1s)
  (one, two)
}

test "a save that's tried again keeps what another tab has done meanwhile" {
  (one, _) = tabs_that_disagree()
  one.click("Try saving again")
  wait(1s)
  var died = trial(), divided = trial()
  died.record(id("1bb"), :died(77))
  divided.record(id("1bb"), :divided(50))
  kept = own_experiments()
  expect kept.has(died) and kept.has(divided) and kept.size == 2
}

test "a practice experiment that can't be read isn't saved over" {
  tab = open_page()
  tab.store_file("experiments/practice", "\{".bytes)
  wait(1s)
  tab.click("Reached the end")
  wait(1s)
  expect tab.stored_file("experiments/practice")?.text() == "\{"
}
