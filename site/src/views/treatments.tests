import test_tabs { BrowserTab, css, wait }
import ../driving { FakeKeeper, change_setting, open_with, percent, rows, tap }
import ../lasting { Keeper }
import ../rules/fixtures { empty, pilot, trial, vehicle_pairs }

with test_tabs, Keeper = FakeKeeper {}

// The controls took 10, 11, 12, 15 and 20 hours, and the cells with the drug 25 and 30.
test "the figures are those of the complete cycles" {
  tab = open_with(pilot())
  tab.click("Treatments")
  expect rows(tab, "Cycle times") == [
    "Control | 5 | 2 | 12.0 h | – | 13.6 h | 4.0 h",
    "Drug | 2 | 1 | 27.5 h | +129% | 27.5 h | 3.5 h",
  ]
  expect rows(tab, "Cells with no cycle time")
    == ["Control | 2 | 1 | 2 | 5 | 1", "Drug | 1 | 2 | 0 | 1 | 1"]
}

test "the dots, the box and the median are where the scale says" {
  tab = open_with(pilot())
  tab.click("Treatments")
  expect tab.texts(css(".scale text")) == ["10", "15", "20", "25", "30", "Cycle time in hours"]
  control = "[aria-label='Cycle times in Control']"
  expect tab.count(css("{control} circle")) == 5
  expect percent(tab, "{control} [data-tip='2a: 20.0 h']", "cx") == "50.0"
  expect percent(tab, "{control} .median", "x1") == "10.0"
  expect ["x", "width"].map(name => percent(tab, "{control} rect", name)) == ["5.0", "20.0"]
}

test "the first cycle time comes with the second division" {
  tab = open_with(empty())
  tab.click("Treatments")
  tab.click("Add a starting cell in Drug")
  tap(tab, 10, "Divided")
  expect tab.has_text(css(".panel"), "There are no cycle times yet.")
  tap(tab, 45, "Divided")
  expect rows(tab, "Cycle times")
    == ["Control | 0 | 0 | – | – | – | –", "Drug | 1 | 1 | 17.5 h | – | 17.5 h | –"]
}

// colors.py checks that the box has an outline.
test "the box is drawn over every dot" {
  tab = open_with(pilot())
  tab.click("Treatments")
  expect tab.count(css(".strips circle ~ rect")) == 2
    and tab.count(css(".strips rect ~ circle")) == 0
}

fn open_at_pace(minutes_per_frame: Str) -> BrowserTab {
  tab = open_with(trial())
  change_setting(tab, "Minutes per frame", minutes_per_frame)
  tab.click("Treatments")
  tab
}

fn expect_whole_figures(tab: BrowserTab) {
  for width in [1280, 1024, 390] {
    tab.resize(width, 800)
    wait(1s)
    expect not tab.overflows_horizontally(css("html"))
    for row in 2..=3 {
      for column in 2..=7 {
        cell = "table[aria-label='Cycle times'] [aria-rowindex='{row}'] > :nth-child({column})"
        expect not tab.overflows_horizontally(css(cell))
      }
    }
  }
}

test "times in minutes are shown whole" {
  tab = open_at_pace("5")
  expect rows(tab, "Cycle times")[..2] == [
    "Control | 3 | 1 | 200.0 min | – | 200.0 min | 50.0 min",
    "Drug | 1 | 1 | 300.0 min | +50% | 300.0 min | –",
  ]
  expect_whole_figures(tab)
}

test "so are times of many thousands of hours" {
  tab = open_at_pace("100000")
  expect rows(tab, "Cycle times")[1] == "Drug | 1 | 1 | 100000.0 h | +50% | 100000.0 h | –"
  expect_whole_figures(tab)
}

test "the heading that names a long first treatment is shown whole" {
  tab = open_with(vehicle_pairs())
  tab.click("Treatments")
  heading = css("th", text: "vs DMSO vehicle control 0.1%")
  expect tab.is_visible(heading) and not tab.overflows_horizontally(heading)
}
