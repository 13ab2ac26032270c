import test_tabs { BrowserTab, css }
import ../driving { FakeKeeper, change_setting, open_with, percent, rows, tap }
import ../lasting { Keeper }
import ../rules/fixtures { empty, pilot, trial }

with test_tabs, Keeper = FakeKeeper {}

// The path of the dashed part of a treatment's curve.
fn dashes(tab: BrowserTab, hue: Int) -> Text {
  tab.attribute(css("[data-hue='{hue}'] .dashed"), "d") else panic("there's no curve")
}

test "the sum and the table follow the slider" {
  tab = open_with(pilot())
  tab.click("Living count")
  expect tab.texts(css(".sum b")) == ["3", "10", "3", "2", "8"]
  expect rows(tab, "Living cells") == ["Control | 2 | 7 | 1 | 2 | 6", "Drug | 1 | 3 | 2 | 0 | 2"]
  tab.type("Frame to count at", "52")
  expect tab.is_visible("Living cells at frame 52")
  expect tab.texts(css(".sum b")) == ["3", "7", "1", "1", "8"]
  expect rows(tab, "Living cells") == ["Control | 2 | 6 | 1 | 1 | 6", "Drug | 1 | 1 | 0 | 0 | 2"]
  expect percent(tab, "g[data-hue='1'] circle", "cy") == "75.0"
}

// The controls peak at 7, so the scale goes up to 8. With the drug, the count rises at frames 20,
// 70 and 80, where an unfinished cell is born, and falls at 90 and 100.
test "a curve steps at each event, and is dashed from the first unfinished cell on" {
  tab = open_with(pilot())
  tab.click("Living count")
  expect tab.attribute(css("[data-hue='1'] .solid"), "d")
    == "M0 87.5H19.19V75H69.7V62.5H79.8V50H79.8"
  expect tab.attribute(css("[data-hue='1'] .dashed"), "d") == "M79.8 50H89.9V62.5H100V75H100"
}

// Frame 30 is at 29.29 across, and the last frame at 100.
test "a curve is solid throughout once its cells are finished, and no cells have no curve" {
  tab = open_with(trial())
  tab.click("Living count")
  expect dashes(tab, 0).starts_with("M100 ") and dashes(tab, 1).starts_with("M29.29 ")
  expect tab.count(css(".chart [data-hue]")) == 2
  tab.click("Reached the end")
  expect dashes(tab, 1).starts_with("M100 ")
  expect rows(tab, "Living cells")
    == ["Control | 2 | 5 | 1 | 2 | 4", "Drug | 3 | 3 | 2 | 0 | 4", "Taxol | 0 | 0 | 0 | 0 | 0"]
}

test "a curve that's in sight is drawn again when its scale changes" {
  tab = open_with(pilot())
  tab.click("Living count")
  change_setting(tab, "First frame", "0")
  expect dashes(tab, 1) == "M80 50H90V62.5H100V75H100"
}

test "the count follows the keypad, down to none" {
  tab = open_with(empty())
  tab.click("Living count")
  expect tab.is_visible("There's nothing to count until you add a starting cell.")
  tab.click("Add a starting cell in Drug")
  tap(tab, 10, "Died")
  expect tab.texts(css(".sum b")) == ["1", "0", "1", "0", "0"]
}
