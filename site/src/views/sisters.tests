import test_tabs { css }
import ../driving { FakeKeeper, open_with, percent, rows, tap }
import ../lasting { Keeper }
import ../rules/fixtures { empty, id, pilot, vehicle_pairs }

with test_tabs, Keeper = FakeKeeper {}

test "sisters are compared within each treatment" {
  var experiment = pilot()
  experiment.record(id("2b"), :divided(49))
  tab = open_with(experiment)
  tab.click("Sisters")

  // The controls' pairs took 10 and 12 hours, 15 and 11, and 20 and 22. The twelve differences
  // between non-sisters add up to 10, 40 and 32 hours. About the mean of 15, twice the products
  // add up to 100, and the squares to 124.
  expect rows(tab, "Sisters") == ["Control | 3 | 2.7 h | 6.8 h | 0.81", "Drug | 1 | 5.0 h | – | –"]

  // Both scales run from 10 to 30 hours, and the y coordinate runs downward.
  expect tab.texts(css(".chart .across[x='25%'], .chart .up[y='25%']")) == ["15", "25"]
  dot = "[data-tip='1aa: 15.0 h, 1ab: 11.0 h']"
  expect tab.count(css(".plot circle")) == 4
  expect (percent(tab, dot, "cx"), percent(tab, dot, "cy")) == ("25.0", "95.0")
}

test "one sister's division isn't yet a pair" {
  tab = open_with(empty())
  tab.click("Sisters")
  tab.click("Add a starting cell in Drug")
  tap(tab, 10, "Divided")
  tap(tab, 40, "Divided")
  tap(tab, 50, "Died")
  tap(tab, 50, "Died")
  expect tab.has_text(css(".panel"), "There are no sisters to compare yet.")
  tap(tab, 40, "Divided")
  expect rows(tab, "Sisters")[1] == "Drug | 1 | 0.00 h | – | –"
}

test "a correlation just under zero has no sign" {
  tab = open_with(vehicle_pairs())
  tab.click("Sisters")
  expect rows(tab, "Sisters")[0] == "DMSO vehicle control 0.1% | 3 | 15.0 h | 17.5 h | 0.00"
}
