// The keypad's keys, while the focus is on something else.
import test_tabs
import ./driving { display, notice, open_with, pick, prompt }
import ./rules/fixtures { trial }

with test_tabs

test "a frame and a fate that are typed on the list of treatments go to the keypad" {
  tab = open_with(trial())
  tab.press_in("Treatment", "right")
  expect (tab.value("Treatment"), display(tab)) == ("0", "35")
  tab.press_in("Treatment", "d")
  expect (tab.value("Treatment"), notice(tab)) == ("0", "1bb divided at frame 35.")
}

test "the arrow keys move the living count's slider, and not the keypad's frame" {
  tab = open_with(trial())
  tab.click("Living count")
  tab.press_in("Frame to count at", "left")
  expect (tab.value("Frame to count at"), display(tab)) == ("99", "34")
}

test "leaving a note by Escape doesn't call off a correction" {
  tab = open_with(trial())
  pick(tab, "1ba")
  tab.type("Note on 1ba", "only rounded up")
  tab.press("escape")
  tab.press("e")
  expect notice(tab) == "1ba reached the end."
}
