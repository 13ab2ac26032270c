// The keypad's keys, while the focus is on something else.
import test_tabs { BrowserTab, css, wait }
import ./driving {
  FakeKeeper, display, keypad, notice, open_page, open_with, pick, press_keys, prompt, stored, tap,
}
import ./lasting { Keeper }
import ./rules/fixtures { id, pilot }

with test_tabs, Keeper = FakeKeeper {}

test "a frame and an outcome that are typed on the list of treatments go to the keypad" {
  tab = open_with(pilot())
  tab.press_in("Treatment", "right")
  expect (tab.value("Treatment"), display(tab)) == ("0", "35")
  tab.press_in("Treatment", "d")
  expect (tab.value("Treatment"), notice(tab)) == ("0", "1bb divided at frame 35.")
}

test "the arrow keys move the living count's slider, and not the keypad's frame" {
  tab = open_with(pilot())
  tab.click("Living count")
  tab.press_in("Frame to count at", "left")
  expect (tab.value("Frame to count at"), display(tab)) == ("99", "34")
}

test "any other key on the living count's slider goes to the keypad" {
  tab = open_with(pilot())
  tab.click("Living count")
  tab.press_in("Frame to count at", "e")
  expect notice(tab) == "1bb reached the end."
}

test "Ctrl+Z on the list of treatments undoes just one step" {
  tab = open_with(pilot())
  press_keys(tab, "ee")
  tab.press_in("Treatment", "ctrl+z")
  expect notice(tab) == "Undone." and prompt(tab).contains("follow 3ba,")
}

test "leaving a note by Escape doesn't call off a correction" {
  tab = open_with(pilot())
  pick(tab, "1ba")
  tab.type("Note on 1ba", "only rounded up")
  tab.press("escape")
  tab.press("e")
  expect notice(tab) == "1ba reached the end."
}

// Tries the keypad's keys in the field that has the focus, and leaves the focus there.
fn try_field(tab: BrowserTab) {
  field = tab.name_of(css(":focus"))
  before = (prompt(tab), display(tab))
  if tab.count(css("select:focus")) > 0 {
    // The frame is too late to be recorded, if these reach the keypad.
    for key in ["right", "7", "7", "7", "d"] { tab.press_in(field, key) }
  } else if tab.count(css("[type=range]:focus")) > 0 {
    start = tab.value(field)
    tab.press("left")
    expect tab.value(field) != start and (prompt(tab), display(tab)) == before
  } else {
    for key in ["5", "d", "left", "right", "backspace", "backspace", "escape"] {
      tab.press(key)
      expect (prompt(tab), display(tab)) == before
    }
  }

  tab.focus(field)
}

test "in every field, a key does the field's job or the keypad's, and changes nothing else" {
  set_time_limit(120s)
  panel =
    each("This family", "All trees", "Treatments", "Fates", "Sisters", "Living count", "Cells")
  tab = open_with(pilot())
  pick(tab, "1ba")
  tab.click(panel)

  // Tab finds the fields, from the note to the end of the page, so a new one is tried too.
  tab.focus("Note on 1ba")
  while tab.count(css("main :focus")) > 0 {
    if tab.count(css(":is(input, select):focus")) > 0 { try_field(tab) }
    tab.press("tab")
  }

  wait(1s)
  expect stored(tab) == pilot()
}

test "the up and down keys still choose a treatment" {
  tab = open_with(pilot())
  tab.press_in("Treatment", "down")
  expect tab.value("Treatment") == "1"
}

// Tries each kind of key, with the focus where opening left it and then on the keypad itself.
fn try_open_list(tab: BrowserTab, opener: Str) {
  before = keypad(tab)
  tab.click(opener)
  for key in ["7", "right", "backspace", "d", "x", "l", "e", "ctrl+z", "ctrl+shift+z"] {
    tab.press(key)
    expect keypad(tab) == before
  }

  tab.press("escape")
  expect keypad(tab) == before

  // Tab closes a menu, but leads out of a list and leaves it open.
  if tab.attribute(opener, "popovertarget") is none { return }
  tab.click(opener)
  for (target, key) in [("Frame", "e"), ("Undo", "enter"), ("Reached the end", "space")] {
    tab.press_in(target, key)
    expect keypad(tab) == before
  }

  tab.press("escape")
}

test "while any list or menu is open, no key works the keypad, Undo or Redo" {
  set_time_limit(120s)
  panel =
    each("This family", "All trees", "Treatments", "Fates", "Sisters", "Living count", "Cells")
  tab = open_with(pilot())

  // There's now a step to undo, one to redo, and a correction to call off.
  tap(tab, 50, "Divided")
  for key in ["e", "ctrl+z"] { tab.press(key) }
  pick(tab, "1ba")
  tab.click(panel)

  // The lists are found by their markup, so a new one is tried too.
  area = if panel == "This family" { ".app" } else { ".panel" }
  openers = tab.texts(css("{area} :is([popovertarget], [aria-haspopup])"))
  expect openers.size >= match panel {
    "This family" => 2
    "Cells" => 3
    else => 0
  }

  for label in openers {
    try_open_list(tab, css(":is([popovertarget], [aria-haspopup])", text: label))
  }

  tab.press("e")
  expect notice(tab) == "1ba reached the end."
}

test "the rest of a note presses no keys, when another tab has taken its cell off the keypad" {
  (one, two) = (open_with(pilot()), open_page())
  one.type("Note on 1bb", "upper")
  wait(1s)
  two.press("e")
  wait(1s)
  press_keys(one, "left")
  wait(1s)
  var expected = pilot()
  expected.set_note(id("1bb"), "upper")
  expected.record(id("1bb"), :reached_end)
  expect stored(one) == expected
  for key in ["enter", "e"] { one.press(key) }
  expect notice(one) == "3ba reached the end."
}
