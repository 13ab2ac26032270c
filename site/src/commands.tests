// The keypad's keys, while the focus is on something else.
import test_tabs { BrowserTab, css, wait }
import ./driving { display, notice, open_with, pick, prompt, stored }
import ./rules/fixtures { trial }

with test_tabs

test "a frame and a fate that are typed on the list of treatments go to the keypad" {
  tab = open_with(trial())
  tab.press_in("Treatment", "right")
  expect (tab.value("Treatment"), display(tab)) == ("0", "35")
  tab.press_in("Treatment", "d")
  expect (tab.value("Treatment"), notice(tab)) == ("0", "1bb divided at frame 35.")
}

test "the arrow keys move the living count's slider, and not the keypad's frame" {
  tab = open_with(trial())
  tab.click("Living count")
  tab.press_in("Frame to count at", "left")
  expect (tab.value("Frame to count at"), display(tab)) == ("99", "34")
}

test "leaving a note by Escape doesn't call off a correction" {
  tab = open_with(trial())
  pick(tab, "1ba")
  tab.type("Note on 1ba", "only rounded up")
  tab.press("escape")
  tab.press("e")
  expect notice(tab) == "1ba reached the end."
}

// The names of the fields that Tab reaches, so that one which is added later is tried too.
fn fields(tab: BrowserTab, selector: Str) -> List<Text> {
  var names = Set<Text>()
  for _ in 0..70 {
    tab.press("tab")
    if tab.count(css("{selector}:focus")) > 0 { names.add(tab.name_of(css(":focus"))) }
  }

  expect names.size == tab.count(css(selector))
  names.keys()
}

test "in every field, a key does the field's job or the keypad's, and changes nothing else" {
  set_time_limit(120s)
  panel = each("This family", "All trees", "Treatments", "Sisters", "Living count", "Cells")
  tab = open_with(trial())
  pick(tab, "1ba")
  tab.click(panel)
  before = (prompt(tab), display(tab))
  for field in fields(tab, "input:not([type=range], [type=file])") {
    for key in ["5", "d", "right", "left", "backspace", "backspace", "escape"] {
      tab.press_in(field, key)
      expect (prompt(tab), display(tab)) == before
    }
  }

  for slider in fields(tab, "input[type=range]") {
    start = tab.value(slider)
    tab.press_in(slider, "left")
    expect tab.value(slider) != start and (prompt(tab), display(tab)) == before
  }

  for list in fields(tab, "main select") {
    for key in ["right", "right", "left", "backspace", "7", "7", "d"] { tab.press_in(list, key) }
    expect notice(tab) == "The time-lapse ends at frame 100."
  }

  wait(1s)
  expect stored(tab) == trial()
}
