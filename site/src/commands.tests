// The keypad's keys, while the focus is on something else.
import test_tabs { BrowserTab, css, wait }
import ./driving { FakeKeeper, display, notice, open_with, pick, prompt, stored }
import ./lasting { Keeper }
import ./rules/fixtures { trial }

with test_tabs, Keeper = FakeKeeper {}

test "a frame and a fate that are typed on the list of treatments go to the keypad" {
  tab = open_with(trial())
  tab.press_in("Treatment", "right")
  expect (tab.value("Treatment"), display(tab)) == ("0", "35")
  tab.press_in("Treatment", "d")
  expect (tab.value("Treatment"), notice(tab)) == ("0", "1bb divided at frame 35.")
}

test "the arrow keys move the living count's slider, and not the keypad's frame" {
  tab = open_with(trial())
  tab.click("Living count")
  tab.press_in("Frame to count at", "left")
  expect (tab.value("Frame to count at"), display(tab)) == ("99", "34")
}

test "leaving a note by Escape doesn't call off a correction" {
  tab = open_with(trial())
  pick(tab, "1ba")
  tab.type("Note on 1ba", "only rounded up")
  tab.press("escape")
  tab.press("e")
  expect notice(tab) == "1ba reached the end."
}

// Tries the keypad's keys in the field that has the focus, and leaves the focus there.
fn try_field(tab: BrowserTab) {
  field = tab.name_of(css(":focus"))
  before = (prompt(tab), display(tab))
  if tab.count(css("select:focus")) > 0 {
    // The frame is too late to be recorded, if these reach the keypad.
    for key in ["right", "7", "7", "7", "d"] { tab.press_in(field, key) }
  } else if tab.count(css("[type=range]:focus")) > 0 {
    start = tab.value(field)
    tab.press("left")
    expect tab.value(field) != start and (prompt(tab), display(tab)) == before
  } else {
    for key in ["5", "d", "left", "right", "backspace", "backspace", "escape"] {
      tab.press(key)
      expect (prompt(tab), display(tab)) == before
    }
  }

  tab.focus(field)
}

test "in every field, a key does the field's job or the keypad's, and changes nothing else" {
  set_time_limit(120s)
  panel =
    each("This family", "All trees", "Treatments", "Fates", "Sisters", "Living count", "Cells")
  tab = open_with(trial())
  pick(tab, "1ba")
  tab.click(panel)

  // Tab finds the fields, from the note to the end of the page, so a new one is tried too.
  tab.focus("Note on 1ba")
  while tab.count(css("main :focus")) > 0 {
    if tab.count(css(":is(input, select):focus")) > 0 { try_field(tab) }
    tab.press("tab")
  }

  wait(1s)
  expect stored(tab) == trial()
}

test "the up and down keys still choose a treatment" {
  tab = open_with(trial())
  tab.press_in("Treatment", "down")
  expect tab.value("Treatment") == "1"
}
