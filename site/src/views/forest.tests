import test_tabs { css }
import ../driving { display, open_with, percent, prompt }
import ../rules/fixtures { pilot }

with test_tabs

test "every family is drawn under its treatment, and opens at its unfinished branch" {
  tab = open_with(pilot())
  tab.click("All trees")
  expect tab.texts(css(".panel hgroup > *"))
    == ["Control", "2 families, 16 cells", "Drug", "1 family, 7 cells"]
  expect [1, 2, 3].map(it => tab.count(css("[aria-label='Family {it}'] .life"))) == [11, 5, 7]
  expect tab.texts(css(".caption > *"))
    == ["Family 1", "1 unfinished", "Family 2", "Family 3", "1 unfinished"]

  // Family 2 has three rows of 24 pixels, and its starting cell is between the last two.
  expect percent(tab, "[aria-label='Family 2'] .life:first-child", "y1") == "42.0"
  tab.click(css("[aria-label='Family 3']"))
  expect tab.texts(css(".family h2")) == ["Family 3"] and prompt(tab).contains("follow 3ba,")
}

test "an arrow moves among the tabs or among the frames, but never both" {
  tab = open_with(pilot())
  tab.press_in("This family", "right")
  expect tab.is_visible("2 families, 16 cells") and display(tab) == "34"
  tab.press_in("Frame", "right")
  expect tab.is_visible("2 families, 16 cells") and display(tab) == "35"
}
