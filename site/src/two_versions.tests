// Which version each tab is on, once two tabs have changed an experiment separately.
import test_tabs { BrowserTab, css, open_blank_tab, role, wait }
import ./driving {
  FakeKeeper, change_setting, choose, delete_experiment, fork, listed, open_page, open_title,
  open_with, own_experiments, press_keys, prompt, reload, retry_saving, tap,
}
import ./lasting { Keeper }
import ./rules/fixtures { id, trial }
import ./rules/lives { Lives }

with test_tabs, Keeper = FakeKeeper {}

// All that a tab takes with it to another page.
type Bookmark = List<(Text, Text?)>

fn bookmark(tab: BrowserTab) -> Bookmark {
  tab.stored_keys(:session).map(key => (key, tab.stored(:session, key)))
}

// site/test/coming_back.py does this with the browser's own Back.
fn come_back(kept: Bookmark) -> BrowserTab {
  tab = open_blank_tab()
  for (key, value) in kept { tab.store(:session, key, value) }
  tab.visit("/")
  wait(1s)
  tab
}

fn place(tab: BrowserTab) -> Text { "{open_title(tab)}: {prompt(tab)}" }

// One of two versions of Trial. It's an experiment of its own once it's renamed beside the other.
data Line {
  divided_at: Int,
  title: Text = "Trial",
  waiting: Int = 2,
  is_deleted: Bool = false,
  is_its_own: Bool = false,
}

fn Line.summary(self) -> Text { "{@title}, {@waiting} waiting, 4ba from frame {@divided_at}" }

fn summary(tab: BrowserTab) -> Text {
  (title, waiting) = (open_title(tab), tab.texts(css(".waiting button")))
  if title == "Practice time-lapse" { return "practice" }
  "{title}, {waiting.size} waiting, {waiting[0]}"
}

// A tab is on its own version while there is one, and then only on another that has the name it
// knew.
fn right_place(lines: [Line], own: Size) -> Text {
  found = if lines[own].is_deleted {
    lines.first_where(it => not it.is_deleted and it.title == "Trial")
  } else {
    lines[own]
  }

  found?.summary() else "practice"
}

type Deed = work | rename | delete

test "each tab stays with its own version, and says so until one is renamed or deleted" {
  is_renamed = each(false, true)
  one = open_with(trial())
  two = fork(one, opens_after_failure: each(false, true))
  tap(one, 90, "Died")
  wait(1s)
  tap(two, 70, "Divided")
  wait(1s)
  expect prompt(one).contains("follow 4bb,") and prompt(two).contains("follow 4baa,")
  for tab in [one, two] {
    expect tab.has_text(role(:alert), "both versions are in the menu")
  }

  expect listed(one) == ["Trial (23 cells)", "Trial (25 cells)", "Practice time-lapse"]
  if is_renamed { change_setting(one, "Name", "First try") } else { delete_experiment(one) }

  wait(1s)
  expect one.count(css(".alert")) == 0 and two.count(css(".alert")) == 0
  expect prompt(two).contains("4baa,") and prompt(one).contains("4baa,") != is_renamed
}

test "an idle tab stays with the version that it has followed, when the other one is saved" {
  one = open_with(trial())
  two = fork(one, opens_after_failure: each(false, true))
  idle = open_page()
  tap(two, 70, "Died")
  wait(1s)
  retry_saving(one)
  expect prompt(idle).starts_with("Go to frame 60 and follow 4bb,")
  reload(idle)
  expect prompt(idle).starts_with("Go to frame 60 and follow 4bb,")
}

test "a tab comes back on its own experiment, and not on the version that was renamed" {
  one = open_with(trial())
  leaving = fork(one)
  retry_saving(one)
  change_setting(one, "Name", "Other")
  wait(1s)
  kept = bookmark(leaving)
  leaving.close()
  for title in ["Trial", "Other"] {
    choose(one, "Experiments", title)
    one.press("e")
    wait(1s)
  }

  two = come_back(kept)
  expect place(two).starts_with("Trial: Go to frame 60 and follow 4bb,")
  press_keys(two, "80x")
  wait(1s)
  expect own_experiments().map(it => (it.settings.title, Lives(it).find(id("4bb"))?.outcome))
    == [("Other", some(:unfinished)), ("Trial", some(:died(80)))]
}

test "a renamed version stays an experiment of its own, even if it takes a deleted one's name" {
  one = open_with(trial())
  two = fork(one)
  retry_saving(one)
  change_setting(one, "Name", "Other")
  wait(1s)
  kept = bookmark(two)
  delete_experiment(two)
  wait(1s)
  change_setting(one, "Name", "Trial")
  wait(1s)
  for tab in [two, come_back(kept)] { expect place(tab).starts_with("Practice time-lapse:") }
}

test "whatever is done to two versions, a tab stays with its own, whether it's there or away" {
  set_time_limit(120s)
  deeds = [each(Deed.all), each(Deed.all), each(Deed.all)]
  first = each(0, 1)
  one = open_with(trial())
  before_fork = bookmark(one)
  workers = [one, fork(one)]
  retry_saving(one)
  var lines = [Line { divided_at: 45 }, Line { divided_at: 60 }]
  bookmarks = workers.map(it => bookmark(it))
  idle = bookmarks.map(it => come_back(it))
  var idle_on = [0, 1]

  // One version gets two deeds, and the other one in between.
  for turn, deed in deeds {
    own = (first + turn) % 2
    if lines[own].is_deleted { continue }
    has_rival = not lines[1 - own].is_deleted and lines[1 - own].title == lines[own].title
    match deed {
      :work => {
        workers[own].click("Add a starting cell in Drug")
        lines[own].waiting += 1
      }
      :rename => {
        lines[own].title = "Name {turn}"
        lines[own].is_its_own = lines[own].is_its_own or has_rival
        change_setting(workers[own], "Name", lines[own].title)
      }
      :delete => {
        delete_experiment(workers[own])
        lines[own].is_deleted = true
        if has_rival { idle_on[own] = 1 - own }
      }
    }

    wait(1s)
    for i, at in idle_on {
      expected = if lines[at].is_deleted { "practice" } else { lines[at].summary() }
      expect summary(idle[i]) == expected and summary(workers[i]) == expected
    }
  }

  for own, kept in bookmarks { expect summary(come_back(kept)) == right_place(lines, own) }

  // A tab that left before there were two may have either, unless it's an experiment of its own.
  allowed = lines.filter(it => not it.is_deleted and not it.is_its_own).map(it => it.summary())
  found = summary(come_back(before_fork))
  expect if allowed.is_empty() { found == "practice" } else { allowed.has(found) }
}
