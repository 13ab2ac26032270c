// No work is lost, whichever tabs have been saving.
import random
import test_tabs { css, wait }
import ./rules/experiment { Experiment }
import ./driving {
  FakeKeeper, fork, open_page, open_with, own_experiments, reload, retry_saving, use_chromium,
}
import ./lasting { Keeper }
import ./rules/fixtures { empty, id, trial }
import ./rules/lives { Lives }

with test_tabs, Keeper = FakeKeeper {}

type Step = work | retry | reload | fill | free

// Two tabs take steps at random, and each piece of work is a new family with a note of its own.
// Returns the experiments that are left, once it has found all of that work in them.
fn play(seed: Int, choices: [Step]) -> List<Experiment> {
  tabs = [open_with(empty()), open_page()]
  use_chromium(tabs[0])
  var rng = random.new(seed), written = Set<Text>()
  for number in 0..20 {
    tab = tabs[rng.below(2)]
    match choices[rng.below(choices.size)] {
      :work => {
        tab.click("Add a starting cell in Drug")
        tab.type(css("[aria-label^='Note on']"), "{number}")
        written.add("{number}")
      }
      :retry => retry_saving(tab)
      :reload => if not tab.is_visible("Try saving again") { reload(tab) }
      :fill => tab.set_storage_full(true)
      :free => tab.set_storage_full(false)
    }

    wait(1s)
  }

  tabs[0].set_storage_full(false)
  for tab in tabs { retry_saving(tab) }
  kept = own_experiments()
  expect Set.of(kept.flat_map(it => Lives(it).all.map(life => life.note))) == written
  kept
}

test "a save that's tried again keeps what another tab has done meanwhile" {
  one = open_with(trial())
  _ = fork(one, opens_after_failure: each(false, true))
  one.click("Try saving again")
  wait(1s)
  var at_45 = trial(), at_60 = trial()
  at_45.record(id("4b"), :divided(45))
  at_60.record(id("4b"), :divided(60))
  kept = own_experiments()
  expect kept.has(at_45) and kept.has(at_60) and kept.size == 2
}

test "a practice experiment that can't be read isn't saved over" {
  tab = open_page()
  tab.store_file("experiments/practice", "\{".bytes)
  wait(1s)
  tab.click("Reached the end")
  wait(1s)
  expect tab.stored_file("experiments/practice")?.text() == "\{"
}

test "no work is lost, whichever of two tabs' saves fail" {
  set_time_limit(120s)
  _ = play(each(0..8), [:work, :work, :work, :retry, :reload, :fill, :free])
}

test "two tabs whose saves all work leave just the one experiment" {
  set_time_limit(120s)
  expect play(each(0..2), [:work, :work, :reload]).size == 1
}
