// What's left in the browser when several tabs have been saving.
import json
import test_tabs { BrowserTab, css, wait }
import ./driving { choose, open_page, open_with, tap }
import ./rules/lives { Lives }
import ./rules/fixtures { empty, id, trial }

with test_tabs

// All that a new tab offers, apart from the practice experiment.
fn own_experiments() -> List<Experiment> {
  tab = open_page()
  tab.click("Experiments")
  count = tab.count(css("[role=menuitemradio]"))
  tab.press("escape")
  for position in 1..count {
    tab.click("Experiments")
    tab.click(css("[role=menuitemradio]:nth-child({position})"))
    choose(tab, "Download", "Backup (JSON)")
  }

  tab.downloads().map(file => json.decode<Experiment>(file.text()))
}

// The first tab couldn't save that 1bb died, and the second has since saved that it divided.
fn tabs_that_disagree() -> (BrowserTab, BrowserTab) {
  one = open_with(trial())
  one.set_storage_full(true)
  tap(one, 77, "Died")
  wait(1s)
  one.set_storage_full(false)
  two = open_page()
  tap(two, 50, "Divided")
  wait(1s)
  (one, two)
}

test "a save that's tried again keeps what another tab has done meanwhile" {
  (one, _) = tabs_that_disagree()
  one.click("Try saving again")
  wait(1s)
  var died = trial(), divided = trial()
  died.record(id("1bb"), :died(77))
  divided.record(id("1bb"), :divided(50))
  kept = own_experiments()
  expect kept.has(died) and kept.has(divided) and kept.size == 2
}

test "a practice experiment that can't be read isn't saved over" {
  tab = open_page()
  tab.store_file("experiments/practice", "\{".bytes)
  wait(1s)
  tab.click("Reached the end")
  wait(1s)
  expect tab.stored_file("experiments/practice")?.text() == "\{"
}

type Step = work(is_second: Bool) | retry(is_second: Bool) | reload(is_second: Bool) | fill | free
type Steps = List<Step> where it.size <= 8

fn retry(tab: BrowserTab) {
  if tab.is_visible("Try saving again") { tab.click("Try saving again") }
  wait(1s)
}

// Each piece of work is a new family with a note of its own. The storage is full to begin with, if
// `is_full`, so that a few steps are enough for the tabs to disagree.
test "no work is lost, whichever of two tabs' saves fail" (is_full: Bool, steps: Steps) {
  set_time_limit(120s)
  tabs = [open_with(empty()), open_page()]
  tabs[0].set_storage_full(is_full)
  var written = Set<Text>()
  for number, step in steps {
    match step {
      :work(is_second) => {
        tab = tabs[Int(is_second)]
        tab.click("Add a starting cell in Drug")
        tab.type(css("[aria-label^='Note on']"), "{number}")
        written.add("{number}")
      }
      :retry(is_second) => retry(tabs[Int(is_second)])
      :reload(is_second) => {
        tab = tabs[Int(is_second)]
        if not tab.is_visible("Try saving again") { tab.reload() }
      }
      :fill | :free => tabs[0].set_storage_full(step == :fill)
    }

    wait(1s)
  }

  tabs[0].set_storage_full(false)
  for tab in tabs { retry(tab) }
  kept = own_experiments()
  expect Set.of(kept.flat_map(it => Lives(it).all.map(life => life.note))) == written

  // Tabs that saw all of each other's work leave just the one experiment.
  if not is_full and not steps.has(:fill) { expect kept.size == 1 }
}
