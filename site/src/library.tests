// What's left in the browser when several tabs have been saving.
import json
import random
import test_tabs { BrowserTab, css, open_blank_tab, role, wait }
import ./driving {
  FakeKeeper, backup, change_setting, choose, delete_experiment, display, fork, keypad, listed,
  notice, open_backup, open_page, open_title, open_with, pick, press_keys, prompt, reload,
  retry_saving, start_practice_over, stored, swap_with, tap, use_chromium,
}
import ./lasting { Keeper }
import ./rules/lives { Lives }
import ./rules/fixtures { empty, id, pilot, trial }

with test_tabs, Keeper = FakeKeeper {}

// All that a new tab offers, apart from the practice experiment.
fn own_experiments() -> List<Experiment> {
  tab = open_page()
  var kept = List<Experiment>()
  for position in 1..listed(tab).size {
    tab.click("Experiments")
    tab.click(css("[role=menuitemradio]:nth-child({position})"))
    kept.push(json.decode<Experiment>(backup(tab)))
  }

  kept
}

test "a save that's tried again keeps what another tab has done meanwhile" {
  one = open_with(trial())
  _ = fork(one, opens_after_failure: each(false, true))
  one.click("Try saving again")
  wait(1s)
  var at_45 = trial(), at_60 = trial()
  at_45.record(id("4b"), :divided(45))
  at_60.record(id("4b"), :divided(60))
  kept = own_experiments()
  expect kept.has(at_45) and kept.has(at_60) and kept.size == 2
}

test "each tab stays with its own version, and says so until one is renamed or deleted" {
  is_renamed = each(false, true)
  one = open_with(trial())
  two = fork(one, opens_after_failure: each(false, true))
  tap(one, 90, "Died")
  wait(1s)
  tap(two, 70, "Divided")
  wait(1s)
  expect prompt(one).contains("follow 4bb,") and prompt(two).contains("follow 4baa,")
  for tab in [one, two] {
    expect tab.has_text(role(:alert), "both versions are in the menu")
  }

  expect listed(one) == ["Trial (23 cells)", "Trial (25 cells)", "Practice time-lapse"]
  if is_renamed { change_setting(one, "Name", "First try") } else { delete_experiment(one) }

  wait(1s)
  expect one.count(css(".alert")) == 0 and two.count(css(".alert")) == 0
  expect prompt(two).contains("4baa,") and prompt(one).contains("4baa,") != is_renamed
}

test "a practice experiment that can't be read isn't saved over" {
  tab = open_page()
  tab.store_file("experiments/practice", "\{".bytes)
  wait(1s)
  tab.click("Reached the end")
  wait(1s)
  expect tab.stored_file("experiments/practice")?.text() == "\{"
}

test "a tab that's reloaded stays with its own experiment" {
  (one, two) = (open_with(pilot()), open_page())
  choose(two, "Experiments", "Practice time-lapse")
  reload(one)
  expect open_title(one) == "Pilot"
}

test "a tap in another experiment doesn't call off a correction, or empty Undo" {
  (one, two) = (open_with(pilot()), open_page())
  choose(two, "Experiments", "Practice time-lapse")
  one.press("e")
  pick(one, "3aa")
  two.press("e")
  wait(1s)
  expect prompt(one).starts_with("Correcting 3aa") and not one.is_disabled("Undo")
}

test "nothing that's done to another experiment shows in a tab, even after a reload" {
  elsewhere = each("open", "tap", "start over", "add", "delete")
  has_worked = each(false, true)
  open_with(pilot()).close()
  (one, two) = (open_page(), open_page())
  if has_worked { one.click("Add a starting cell in Drug") }
  one.click("1bb from frame 34")
  pick(one, "1ba")
  one.press("7")
  wait(1s)
  (screen, waiting) = (one.screen(), one.texts(css(".waiting button")))

  choose(two, "Experiments", "Practice time-lapse")
  if elsewhere is "tap" | "start over" { two.press("e") }
  if elsewhere == "start over" { start_practice_over(two) }

  if elsewhere is "add" | "delete" { open_backup(two, json.encode(empty(title: "Pilot"))) }

  if elsewhere == "delete" { delete_experiment(two) }

  wait(1s)
  expect one.screen() == screen
  reload(one)
  expect one.texts(css(".waiting button")) == waiting
}

test "a yes to removing a family isn't carried out on another experiment" {
  (one, two) = (open_with(pilot()), open_page())
  one.click("Remove this family")
  delete_experiment(two)
  wait(1s)
  one.click("Remove it")
  expect one.texts(css(".chooser, .family h2")) == ["Practice time-lapse", "Family 1"]
}

fn add_treatment(tab: BrowserTab, name: Str) {
  tab.click("Add a treatment")
  tab.type("Treatment 3", name)
  tab.click("Save")
}

test "settings that were left open don't rename the treatment of another tab's family" {
  (one, two) = (open_with(pilot()), open_page())
  for tab in [one, two] { tab.click("Settings") }
  add_treatment(two, "Taxol")
  two.click("Add a starting cell in Taxol")
  wait(1s)
  add_treatment(one, "DMSO")
  wait(1s)
  expect stored(two)?.settings.treatment_name(2) == "Taxol" and one.value("Treatment 3") == "Taxol"
  one.type("Minutes per frame", "5")
  one.click("Save")
  wait(1s)
  expect stored(one)?.settings.film.minutes_per_frame == 5.0
}

test "an answer in a dialog takes away nothing that another tab did while it was open" {
  asked = each("family", "descendants", "experiment", "settings")
  meanwhile = each("tap", "settings", "delete")
  (one, two) = (open_with(pilot()), open_page())
  pick(one, "1b")
  if asked == "experiment" { one.click("Experiments") }
  (opener, answer) = match asked {
    "family" => ("Remove this family", "Remove it")
    "descendants" => ("Died", "Remove them")
    "experiment" => ("Delete this experiment…", "Delete")
    else => ("Settings", "Save")
  }

  one.click(opener)
  match meanwhile {
    "tap" => tap(two, 50, "Divided")
    "settings" => change_setting(two, "Minutes per frame", "5")
    else => delete_experiment(two)
  }

  wait(1s)
  before = backup(two)
  one.click(answer)
  wait(1s)
  expect backup(two) == before

  // She's told when her answer wasn't carried out.
  if asked != "settings" or meanwhile == "settings" {
    expect one.has_text(css("body"), "Another tab has changed")
  }
}

type Step = work | retry | reload | fill | free

// Two tabs take steps at random, and each piece of work is a new family with a note of its own.
// Returns the experiments that are left, once it has found all of that work in them.
fn play(seed: Int, choices: [Step]) -> List<Experiment> {
  tabs = [open_with(empty()), open_page()]
  use_chromium(tabs[0])
  var rng = random.new(seed), written = Set<Text>()
  for number in 0..20 {
    tab = tabs[rng.below(2)]
    match choices[rng.below(choices.size)] {
      :work => {
        tab.click("Add a starting cell in Drug")
        tab.type(css("[aria-label^='Note on']"), "{number}")
        written.add("{number}")
      }
      :retry => retry_saving(tab)
      :reload => if not tab.is_visible("Try saving again") { reload(tab) }
      :fill => tab.set_storage_full(true)
      :free => tab.set_storage_full(false)
    }

    wait(1s)
  }

  tabs[0].set_storage_full(false)
  for tab in tabs { retry_saving(tab) }
  kept = own_experiments()
  expect Set.of(kept.flat_map(it => Lives(it).all.map(life => life.note))) == written
  kept
}

test "no work is lost, whichever of two tabs' saves fail" {
  set_time_limit(120s)
  _ = play(each(0..8), [:work, :work, :work, :retry, :reload, :fill, :free])
}

test "two tabs whose saves all work leave just the one experiment" {
  set_time_limit(120s)
  expect play(each(0..2), [:work, :work, :reload]).size == 1
}

test "an idle tab stays with the version that it has followed, when the other one is saved" {
  one = open_with(trial())
  two = fork(one, opens_after_failure: each(false, true))
  idle = open_page()
  tap(two, 70, "Died")
  wait(1s)
  retry_saving(one)
  expect prompt(idle).starts_with("Go to frame 60 and follow 4bb,")
  reload(idle)
  expect prompt(idle).starts_with("Go to frame 60 and follow 4bb,")
}

// What's on disk has moved on to a version that the tab can't read yet.
fn replace_version(tab: BrowserTab) {
  tab.store_file("experiments/first@2", "\{".bytes)
  tab.store_file("experiments/first", none)
  wait(1h)
}

test "a tab keeps its experiment until the next version can be read, or it's deleted" {
  is_deleted = each(false, true)
  tab = open_with(pilot())
  always(() => prompt(tab).contains("follow 1bb,"), () => replace_version(tab))
  next = json.encode(empty(title: "Pilot"))
  tab.store_file("experiments/first@2", if is_deleted { none } else { next.bytes })
  wait(1s)
  expect open_title(tab) == if is_deleted { "Practice time-lapse" } else { "Pilot" }
  expect prompt(tab).contains(if is_deleted { "follow 1ab," } else { "Pick a cell" })
}

test "a tab that's behind takes a tap for its own experiment, and takes no yes to a removal" {
  tab = open_with(pilot())
  tab.click("Remove this family")
  replace_version(tab)
  tab.click("Remove it")
  expect tab.has_text(css("body"), "Another tab has changed")
  tap(tab, 77, "Died")
  wait(1s)
  var expected = pilot()
  expected.record(id("1bb"), :died(77))
  expect stored(tab) == expected and tab.stored_file("experiments/first@2") is not none
}

fn remove_family(tab: BrowserTab, number: Int) {
  tab.click("{number} from frame 1")
  tab.click("Remove this family")
  tab.click("Remove it")
  wait(1s)
}

test "a frame that was typed for a cell goes when another tab removes her family" {
  (one, two) = (open_with(trial()), open_page())
  one.click("Add a starting cell in Control")
  press_keys(one, "95")
  wait(1s)
  remove_family(two, 6)
  expect prompt(one).contains("follow 4b,") and display(one) == "30"
  one.press("x")
  wait(1s)
  expect notice(one) == "4b was born at frame 30, so enter a later frame."
  expect stored(one) == trial()
}

test "a frame that was typed for a cell goes when another tab's swap gives her name to another" {
  (one, two) = (open_with(trial()), open_page())
  tap(one, 45, "Divided")
  one.click("Add a starting cell in Control")
  tap(one, 60, "Divided")
  one.click("4ba from frame 45")
  press_keys(one, "95")
  wait(1s)
  two.click("6a from frame 60")
  pick(two, "6")
  swap_with(two, "4b")
  wait(1s)
  expect prompt(one).contains("follow 4ba,") and display(one) == "60"
}

test "when another tab deletes the experiment, the practice is as a fresh load shows it" {
  (one, two) = (open_with(trial()), open_page())
  one.click("All trees")
  one.click(css("[aria-label='Family 1']"))
  pick(one, "1bb")
  tap(one, 77, "Divided")
  one.press("9")
  expect notice(one) == "1bb divided at frame 77."
  wait(1s)
  delete_experiment(two)
  wait(1s)
  expect one.screen() == open_page().screen()
}

test "whatever another tab does to the open experiment, the typed frame and the notice go" {
  set_time_limit(120s)
  work = each("tap", "note", "treat", "add", "remove", "swap", "settings", "delete")
  is_practising = each(false, true)
  (one, two) = (if is_practising { open_page() } else { open_with(pilot()) }, open_page())
  tap(one, 99, "Divided")
  wait(1s)
  one.press("7")
  expect display(one) == "7"
  match work {
    "tap" => two.press("e")
    "note" => two.type(css("[aria-label^='Note on']"), "round")
    "treat" => two.press_in("Treatment", "down")
    "add" => two.click(css(".starting button:first-of-type"))
    "remove" => for label in ["Remove this family", "Remove it"] { two.click(label) }
    "swap" => swap_with(two, if is_practising { "1abb" } else { "1bbb" })
    "settings" => change_setting(two, "Name", "Renamed")
    _ if is_practising => start_practice_over(two)
    else => delete_experiment(two)
  }

  wait(1s)
  expect prompt(one).starts_with("Go to frame {display(one)} and")
  expect notice(one).starts_with("When something happens")
  if work == "delete" { expect keypad(one) == keypad(open_page()) }
}

// All that a tab takes with it to another page.
type Bookmark = List<(Text, Text?)>

fn bookmark(tab: BrowserTab) -> Bookmark {
  tab.stored_keys(:session).map(key => (key, tab.stored(:session, key)))
}

// site/test/coming_back.py does this with the browser's own Back.
fn come_back(kept: Bookmark) -> BrowserTab {
  tab = open_blank_tab()
  for (key, value) in kept { tab.store(:session, key, value) }
  tab.visit("/")
  wait(1s)
  tab
}

fn place(tab: BrowserTab) -> Text { "{open_title(tab)}: {prompt(tab)}" }

test "a tab comes back on its own experiment, and not on the version that was renamed" {
  one = open_with(trial())
  leaving = fork(one)
  retry_saving(one)
  change_setting(one, "Name", "Other")
  wait(1s)
  kept = bookmark(leaving)
  leaving.close()
  for title in ["Trial", "Other"] {
    choose(one, "Experiments", title)
    one.press("e")
    wait(1s)
  }

  two = come_back(kept)
  expect place(two).starts_with("Trial: Go to frame 60 and follow 4bb,")
  press_keys(two, "80x")
  wait(1s)
  expect own_experiments().map(it => (it.settings.title, Lives(it).find(id("4bb"))?.outcome))
    == [("Other", some(:unfinished)), ("Trial", some(:died(80)))]
}

test "a renamed version stays an experiment of its own, even if it takes a deleted one's name" {
  one = open_with(trial())
  two = fork(one)
  retry_saving(one)
  change_setting(one, "Name", "Other")
  wait(1s)
  kept = bookmark(two)
  delete_experiment(two)
  wait(1s)
  change_setting(one, "Name", "Trial")
  wait(1s)
  for tab in [two, come_back(kept)] { expect place(tab).starts_with("Practice time-lapse:") }
}

// One of two versions of Trial. It's an experiment of its own once it's renamed beside the other.
data Line {
  divided_at: Int,
  title: Text = "Trial",
  waiting: Int = 2,
  is_deleted: Bool = false,
  is_its_own: Bool = false,
}

fn Line.summary(self) -> Text { "{@title}, {@waiting} waiting, 4ba from frame {@divided_at}" }

fn summary(tab: BrowserTab) -> Text {
  (title, waiting) = (open_title(tab), tab.texts(css(".waiting button")))
  if title == "Practice time-lapse" { return "practice" }
  "{title}, {waiting.size} waiting, {waiting[0]}"
}

// A tab is on its own version while there is one, and then only on another that has the name it
// knew.
fn right_place(lines: [Line], own: Size) -> Text {
  found = if lines[own].is_deleted {
    lines.first_where(it => not it.is_deleted and it.title == "Trial")
  } else {
    lines[own]
  }

  found?.summary() else "practice"
}

type Deed = work | rename | delete

test "whatever is done to two versions, a tab stays with its own, whether it's there or away" {
  set_time_limit(120s)
  deeds = [each(Deed.all), each(Deed.all), each(Deed.all)]
  first = each(0, 1)
  one = open_with(trial())
  before_fork = bookmark(one)
  workers = [one, fork(one)]
  retry_saving(one)
  var lines = [Line { divided_at: 45 }, Line { divided_at: 60 }]
  bookmarks = workers.map(it => bookmark(it))
  idle = bookmarks.map(it => come_back(it))
  var idle_on = [0, 1]

  // One version gets two deeds, and the other one in between.
  for turn, deed in deeds {
    own = (first + turn) % 2
    if lines[own].is_deleted { continue }
    has_rival = not lines[1 - own].is_deleted and lines[1 - own].title == lines[own].title
    match deed {
      :work => {
        workers[own].click("Add a starting cell in Drug")
        lines[own].waiting += 1
      }
      :rename => {
        lines[own].title = "Name {turn}"
        lines[own].is_its_own = lines[own].is_its_own or has_rival
        change_setting(workers[own], "Name", lines[own].title)
      }
      :delete => {
        delete_experiment(workers[own])
        lines[own].is_deleted = true
        if has_rival { idle_on[own] = 1 - own }
      }
    }

    wait(1s)
    for i, at in idle_on {
      expected = if lines[at].is_deleted { "practice" } else { lines[at].summary() }
      expect summary(idle[i]) == expected and summary(workers[i]) == expected
    }
  }

  for own, kept in bookmarks { expect summary(come_back(kept)) == right_place(lines, own) }

  // A tab that left before there were two may have either, unless it's an experiment of its own.
  allowed = lines.filter(it => not it.is_deleted and not it.is_its_own).map(it => it.summary())
  found = summary(come_back(before_fork))
  expect if allowed.is_empty() { found == "practice" } else { allowed.has(found) }
}
