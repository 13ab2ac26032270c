import test_tabs { css, wait }
import ./driving {
  FakeKeeper, change_setting, display, notice, open_page, open_with, prompt, reload, rows, tap,
}
import ./lasting { Keeper }
import ./rules/fixtures { empty, vehicle_pairs }

with test_tabs, Keeper = FakeKeeper {}

test "the example in README.md leads from a new experiment to a cycle time" {
  tab = open_page()
  tab.click("Set up my own experiment")
  expect (tab.value("First frame"), tab.value("Treatment 1")) == ("1", "Control")
  for (field, text) in [("Name", "HeLa"), ("Last frame", "100"), ("Minutes per frame", "30")] {
    tab.type(field, text)
  }

  tab.click("Create")
  tab.click("Add a starting cell in Control")
  expect prompt(tab) == "Go to frame 1 and follow 1, a starting cell."
  tap(tab, 10, "Divided")
  expect prompt(tab) == "Stay at frame 10 and follow 1a, the first daughter of 1."
  tap(tab, 40, "Divided")
  for _ in 0..2 { tab.click("Reached the end") }
  expect prompt(tab) == "Go back to frame 10 and follow 1b, the second daughter of 1."
  tab.click("Treatments")
  expect rows(tab, "Cycle times") == ["Control | 1 | 1 | 15.0 h | – | 15.0 h | –"]
}

test "a division leads to its first daughter, and her end leads back to the second" {
  tab = open_page()
  tap(tab, 90, "Divided")
  expect notice(tab) == "1ab divided at frame 90."
  expect prompt(tab) == "Stay at frame 90 and follow 1aba, the first daughter of 1ab."
  tap(tab, 104, "Died")
  expect prompt(tab) == "Go back to frame 90 and follow 1abb, the second daughter of 1ab."
  expect display(tab) == "90"
  tab.click("Reached the end")
  tap(tab, 60, "Left the view")
  expect notice(tab) == "1b left the view at frame 60."
  expect prompt(tab) == "Go back to frame 1 and follow 9, a starting cell."
}

test "a frame that's too early, too late or missing is explained, and can be typed over" {
  tab = open_page()
  tap(tab, 90, "Divided")
  tab.click("Divided")
  expect notice(tab) == "1aba was born at frame 90, so enter a later frame."
  tap(tab, 121, "Died")
  expect notice(tab) == "The time-lapse ends at frame 120."
  for _ in 0..3 { tab.click("Erase a digit") }
  tab.click("Died")
  expect (display(tab), notice(tab)) == ("–", "Enter the frame first.")
  tap(tab, 9, "Died")
  tap(tab, 91, "Died")
  expect notice(tab) == "1aba died at frame 91."
}

test "the keyboard does it all, and Enter after a number presses nothing" {
  tab = open_page()
  tap(tab, 80, "Divided")
  for key in ["9", "9", "backspace", "5", "enter"] { tab.press(key) }
  expect (display(tab), notice(tab)) == ("95", "1ab divided at frame 80.")
  for key in ["shift+right", "left", "x"] { tab.press(key) }
  expect notice(tab) == "1aba died at frame 104."
}

test "a double click finishes only one cell" {
  tab = open_page()
  tab.double_click("Reached the end")
  expect notice(tab) == "1ab reached the end."
}

test "a key that's held down, or a stray Space, finishes only one cell" {
  tab = open_page()
  tab.key_down("e")
  tab.key_repeat("e")
  tab.key_up("e")
  expect notice(tab) == "1ab reached the end."
  tab.click("Reached the end")
  tab.press("space")
  expect notice(tab) == "1b reached the end."
}

test "undo brings back the cell and its frame, so the right key can be tapped" {
  tab = open_page()
  expect tab.is_disabled("Undo")
  tap(tab, 90, "Died")
  tab.click("Undo")
  tab.click("Redo")
  expect prompt(tab).contains("follow 1b,")
  tab.press("ctrl+z")
  tab.click("Divided")
  expect notice(tab) == "1ab divided at frame 90."
  expect tab.is_disabled("Redo")
}

test "after undo, a frame that's typed replaces the wrong one" {
  tab = open_with(empty())
  tab.click("Add a starting cell in Control")
  tap(tab, 8, "Divided")
  tab.click("Undo")
  tap(tab, 9, "Divided")
  expect notice(tab) == "1 divided at frame 9."
}

test "the work is still there after a reload" {
  tab = open_page()
  tap(tab, 90, "Divided")
  reload(tab)
  expect prompt(tab) == "Go to frame 90 and follow 1aba, the first daughter of 1ab."
}

test "no tab overflows a phone, and no figure is cut off on a small laptop" {
  set_time_limit(120s)
  tab = open_page()
  for name in [
    "This family", "All trees", "Treatments", "Fates", "Sisters", "Living count", "Cells",
  ] {
    tab.resize(1024, 700)
    tab.click(name)
    wait(1s)
    expect tab.bounding_boxes(css(".sheet, .sheet th")).all(box => box.x + box.width <= 1024.0)
    tab.resize(360, 740)
    wait(1s)
    expect not tab.overflows_horizontally(css("html"))
  }
}

test "no table cuts off a heading or a cell, whatever the first treatment is called" {
  set_time_limit(120s)
  name = each("DMSO vehicle control 0.1%", "WWW MMM WWW", "DMSO_vehicle_control_0.1%_batch_7")
  tab = open_with(vehicle_pairs())
  change_setting(tab, "Treatment 1", name)
  tab.click("Reached the end")
  for panel in ["Treatments", "Fates", "Sisters"] {
    tab.click(panel)
    for width in [1280, 1024, 390] {
      tab.resize(width, 800)
      wait(1s)
      expect not tab.overflows_horizontally(css("html, .panel :is(th, td)"))
    }
  }
}

test "random use never breaks the page" {
  set_time_limit(120s)
  open_page().run_random_steps(200)
}
