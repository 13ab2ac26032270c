import test_tabs { BrowserTab, css, role, wait }
import ../driving {
  FakeKeeper, change_setting, choose, delete_experiment, display, fork, open_page, open_with,
  percent, pick, prompt, reload, retry_saving, rows, start_practice_over, stored, tap,
}
import ../lasting { Keeper }
import ../rules/experiment { CellId, Experiment }
import ../rules/fixtures { empty, trial }
import ../rules/settings { Settings }

with test_tabs, Keeper = FakeKeeper {}

fn open_fates(experiment: Experiment) -> BrowserTab {
  tab = open_with(experiment)
  tab.click("Fates")
  tab
}

fn choose_births(tab: BrowserTab, from: Str, up_to: Str) {
  tab.type("Born from frame", from)
  tab.type("Born up to frame", up_to)
}

fn chosen_births(tab: BrowserTab) -> List<Text> {
  [tab.value("Born from frame"), tab.value("Born up to frame")]
}

fn summary(tab: BrowserTab) -> List<Text> { rows(tab, "Fates by treatment") }

fn at_age(tab: BrowserTab, age: Int) -> List<Text> {
  tab.type("Age in frames", "{age}")
  rows(tab, "Fates at this age")
}

fn warning(tab: BrowserTab) -> Text { tab.texts(css(".panel .warning")).join("") }

const whole_summary: List<Text> = [
  "Control | 10 | 2 | 0 | 25.0 h | –",
  "Drug | 5 | 2 | 1 | not reached | –",
  "Taxol | 0 | 0 | 0 | – | –",
]

fn expect_usual_cycles(tab: BrowserTab) {
  tab.click("Treatments")
  cycles = rows(tab, "Cycle times")
  expect cycles[0].starts_with("Control | 3 | 1 | 20.0 h |")
  expect cycles[1].starts_with("Drug | 1 | 1 | 30.0 h |")
}

test "every daughter with an outcome counts, and the cycle times are as they were" {
  tab = open_fates(trial())
  expect tab.texts(role(:tab))[2..4] == ["Treatments", "Fates"]
  expect summary(tab) == whole_summary
  expect warning(tab) == "1 daughter is unfinished and left out, so these figures are provisional."
  expect_usual_cycles(tab)
}

test "the second table has the shares at the age that's picked" {
  tab = open_fates(trial())
  cases: List<(Int, Str, Str)> = [
    (0, "10 | 0.0% | 0.0% | 100.0%", "5 | 0.0% | 0.0% | 100.0%"),
    (29, "7 | 0.0% | 0.0% | 100.0%", "3 | 0.0% | 20.0% | 80.0%"),
    (30, "6 | 16.7% | 16.7% | 66.7%", "3 | 0.0% | 20.0% | 80.0%"),
    (50, "2 | 61.1% | 16.7% | 22.2%", "3 | 0.0% | 20.0% | 80.0%"),
    (60, "0 | – | – | –", "3 | 26.7% | 20.0% | 53.3%"),
    (81, "0 | – | – | –", "0 | – | – | –"),
  ]
  for (age, control, drug) in cases {
    expect at_age(tab, age) == ["Control | {control}", "Drug | {drug}", "Taxol | 0 | – | – | –"]
  }

  expect tab.is_visible("40.5 h after birth")
}

test "the age begins halfway, and has to be within the time-lapse's length" {
  tab = open_fates(trial())
  expect tab.value("Age in frames") == "49" and at_age(tab, 99).size == 3
  for text in ["100", "-1", "2.5", ""] {
    tab.type("Age in frames", text)
    expect tab.texts(role(:alert)) == ["The age has to be a whole number of frames from 0 to 99."]
    expect tab.count(css(".panel table")) == 1 and summary(tab) == whole_summary
  }

  choose(tab, "Experiments", "Practice time-lapse")
  expect tab.value("Age in frames") == "59"
}

test "the frames of birth narrow this tab, and change nothing else" {
  tab = open_fates(trial())
  choose_births(tab, "10", "20")
  expect summary(tab)[..2]
    == ["Control | 2 | 1 | 0 | 15.0 h | –", "Drug | 2 | 1 | 0 | 30.0 h | +100%"]
  expect warning(tab) == ""
  expect at_age(tab, 60)[..2]
    == ["Control | 0 | 100.0% | 0.0% | 0.0%", "Drug | 2 | 50.0% | 0.0% | 50.0%"]
  wait(1s)
  expect display(tab) == "30" and tab.is_disabled("Undo") and stored(tab) == trial()
  expect_usual_cycles(tab)
  tab.click("Fates")
  expect chosen_births(tab) == ["10", "20"]
}

test "reversed frames replace the results, until another experiment opens" {
  tab = open_fates(trial())
  choose_births(tab, "40", "")
  expect summary(tab)[0] == "Control | 8 | 2 | 0 | not reached | –"
  expect at_age(tab, 50)[0] == "Control | 2 | 37.5% | 25.0% | 37.5%"
  tab.type("Born up to frame", "39")
  expect tab.has_text(role(:alert), "The frames are reversed")
  expect tab.count(css(".panel :is(svg, table, button)")) == 0
  choose(tab, "Experiments", "Practice time-lapse")
  choose(tab, "Experiments", "Trial")
  expect chosen_births(tab) == ["", ""] and summary(tab) == whole_summary
}

test "a frame that isn't a whole number from 0 up replaces the results" {
  (field, text) =
    each(("Born from frame", "-1"), ("Born up to frame", "2.5"), ("Born from frame", "d"))
  tab = open_fates(trial())
  tab.type(field, text)
  expect tab.texts(css(".panel .alert"))
    == ["“{field}” has to be a whole number from 0 up, or blank."]
  expect tab.count(css(".panel :is(svg, table, button)")) == 0
}

test "the fields outlast a tap and its Undo, but not a reload or a fresh start of the practice" {
  set_time_limit(120s)
  tab = open_page()
  tab.click("Fates")
  choose_births(tab, "10", "50")
  tab.click("Reached the end")
  tab.click("Undo")
  wait(1s)
  expect chosen_births(tab) == ["10", "50"]
  tab.click("Treatments")
  start_practice_over(tab)
  tab.click("Fates")
  expect chosen_births(tab) == ["", ""]
  choose_births(tab, "10", "50")
  reload(tab)
  tab.click("Fates")
  expect chosen_births(tab) == ["", ""]
}

test "the fields outlast another tab's tap, but not its deleting the experiment" {
  set_time_limit(120s)
  (one, two) = (open_fates(trial()), open_page())
  choose_births(one, "30", "30")
  tap(two, 75, "Divided")
  wait(1s)
  expect summary(one)[1] == "Drug | 2 | 1 | 0 | 22.5 h | –"
  delete_experiment(two)
  wait(1s)
  expect chosen_births(one) == ["", ""]
}

test "the fields outlast another tab's starting the practice over, or deleting one of two versions" {
  set_time_limit(120s)
  is_practising = each(false, true)
  one = if is_practising { open_page() } else { open_with(trial()) }
  if is_practising { one.press("e") } else { _ = fork(one) }
  retry_saving(one)
  two = open_page()
  two.click("Fates")
  choose_births(two, "10", "50")
  before = prompt(two)
  if is_practising { start_practice_over(one) } else { delete_experiment(one) }
  wait(1s)
  expect prompt(two) != before and chosen_births(two) == ["10", "50"]
}

test "the fields reset when this tab opens the other of two versions" {
  set_time_limit(120s)
  one = open_with(trial())
  _ = fork(one)
  tap(one, 50, "Divided")
  wait(1s)
  one.click("Fates")
  choose_births(one, "10", "50")
  choose(one, "Experiments", "Trial (23 cells)")
  expect chosen_births(one) == ["", ""]
}

test "families that are moved count under their new treatments, here and under Treatments" {
  tab = open_with(trial())
  for (number, treatment) in [(1, "Drug"), (3, "Control")] {
    tab.click("All trees")
    tab.click(css("[aria-label='Family {number}']"))
    tab.type("Treatment", treatment)
  }

  tab.click("Treatments")
  cycles = rows(tab, "Cycle times")
  expect cycles[0].starts_with("Control | 1 | 1 | 30.0 h | – |")
  expect cycles[1].starts_with("Drug | 3 | 1 | 20.0 h | −33% |")
  tab.click("Fates")
  choose_births(tab, "10", "20")
  expect summary(tab)[..2]
    == ["Control | 2 | 1 | 0 | 30.0 h | –", "Drug | 2 | 1 | 0 | 15.0 h | −50%"]
}

test "the figures follow a tap, a correction and Undo" {
  tab = open_fates(trial())
  tap(tab, 75, "Divided")
  expect summary(tab)[1] == "Drug | 6 | 2 | 2 | not reached | –"
  tab.click("This family")
  pick(tab, "4a")
  tab.click("Fates")
  tap(tab, 90, "Divided")
  expect summary(tab)[1] == "Drug | 6 | 2 | 4 | 30.0 h | +20%"
  expect at_age(tab, 60)[1] == "Drug | 3 | 62.5% | 16.7% | 20.8%"
  for _ in 0..2 { tab.click("Undo") }
  expect summary(tab) == whole_summary
}

test "a later last frame leaves out the reopened cells, or with the tick watches them longer" {
  tab = open_fates(trial())
  change_setting(tab, "Last frame", "150")
  expect summary(tab)[..2]
    == ["Control | 6 | 2 | 4 | 20.0 h | –", "Drug | 2 | 1 | 4 | 30.0 h | +50%"]
  expect warning(tab).starts_with("8 daughters are unfinished")
  tab.click("Undo")
  tab.click("Settings")
  tab.type("Last frame", "150")
  tab.click("I already watched them to frame 150")
  tab.click("Save")
  expect summary(tab)[0] == "Control | 10 | 2 | 0 | not reached | –"
  expect at_age(tab, 50)[0] == "Control | 5 | 37.5% | 12.5% | 50.0%"
  expect at_age(tab, 149)[0] == "Control | 0 | – | – | –"
}

test "nothing counts until a daughter has an outcome, and then exactly half is enough" {
  set_time_limit(120s)
  var experiment =
    Experiment(Settings { ..empty().settings, treatments: empty().settings.treatments[..1] })
  for family in 1..=14 {
    experiment.add_family(family, 0)
    experiment.record(CellId { family }, :divided(10))
  }

  tab = open_fates(experiment)
  expect tab.texts(css(".panel .empty"))
    == ["No cell counts yet. Follow a daughter from her birth, and tap what became of her."]
  expect warning(tab).starts_with("28 daughters are unfinished")
  for i in 0..28 {
    experiment.record(
      CellId { family: 1 + i / 2, path: [if i % 2 == 0 { :a } else { :b }] },
      :divided(11 + i),
    )
  }

  later = open_fates(experiment)
  expect summary(later) == ["Control | 28 | 14 | 56 | 7.0 h | –"]
  expect at_age(later, 14) == ["Control | 15 | 50.0% | 0.0% | 50.0%"]
}

test "frames in which no counted cell was born say what to do" {
  tab = open_fates(trial())
  choose_births(tab, "101", "")
  expect tab.has_text(css(".panel .empty"), "Choose other frames")
  expect tab.count(css(".panel table")) == 0
}

// The solid part of a treatment's curve, and then the dashed part.
fn curve(tab: BrowserTab, share: Str, hue: Int) -> List<Text> {
  ["solid", "dashed"].map(part => {
    path = css("[aria-label='Share {share} by age'] [data-hue='{hue}'] .{part}")
    if tab.count(path) == 0 { "" } else { tab.attribute(path, "d") else "" }
  })
}

// Age 99 is at 100 across, and 100% is at 0 down.
test "a curve is solid while five cells are watched, and stops where the shares are unknown" {
  tab = open_fates(trial())
  expect curve(tab, "divided", 0)
    == ["M0 100H30.3V83.34H30.3", "M30.3 83.34H40.4V61.12H50.51V38.89H50.51"]
  expect curve(tab, "died", 0)
    == ["M0 100H30.3V83.34H30.3", "M30.3 83.34H40.4V83.34H50.51V83.34H50.51"]
  expect curve(tab, "divided", 1) == ["M0 100H10.1V100H10.1", "M10.1 100H60.61V73.34H80.81"]
  expect curve(tab, "died", 1) == ["M0 100H10.1V80H10.1", "M10.1 80H60.61V80H80.81"]
  expect curve(tab, "divided", 2) == ["", ""] and curve(tab, "died", 2) == ["", ""]
  expect tab.has_text(css(".key"), "Dashed where fewer than 5 cells are watched")
}

test "a curve with none left waiting goes on to the end, and one of few cells is all dashed" {
  tab = open_fates(trial())
  choose_births(tab, "10", "20")
  expect curve(tab, "divided", 0) == ["", "M0 100H30.3V50H40.4V0H100"]
}

test "a curve that's in sight is drawn again when only its scale changes" {
  tab = open_fates(trial())
  change_setting(tab, "First frame", "0")
  expect curve(tab, "died", 1) == ["M0 100H10V80H10", "M10 80H60V80H80"]
}

test "the charts are in the experiment's unit, and mark 50% and the age" {
  tab = open_fates(trial())
  tab.type("Age in frames", "60")
  for (share, drug_at) in [("divided", "73.3"), ("died", "80.0")] {
    chart = "[aria-label='Share {share} by age']"
    expect tab.texts(css("{chart} .across")) == ["0", "10", "20", "30", "40"]
    expect tab.texts(css("{chart} .up")) == ["0", "25", "50", "75", "100"]
    expect percent(tab, "{chart} .half", "y1") == "50.0"
    expect percent(tab, "{chart} .cursor", "x1") == "60.6"
    expect tab.count(css("{chart} circle")) == 1
    expect percent(tab, "{chart} [data-hue='1'] circle", "cy") == drug_at
  }

  change_setting(tab, "Minutes per frame", "1")
  expect tab.count(css("text", text: "Age in minutes")) == 2
  expect tab.is_visible("60.0 min after birth") and summary(tab)[0].contains("| 50.0 min |")
  tab.type("Age in frames", "")
  expect tab.count(css(".chart :is(.cursor, circle)")) == 0
}

test "the download has a row for each age with a division or a death, in the chosen frames" {
  tab = open_fates(trial())
  tab.click("Download these curves (CSV)")
  choose_births(tab, "10", "20")
  tab.click("Download these curves (CSV)")
  [whole, narrowed] = tab.downloads() else panic("there should be two downloads")
  lines = [
    "treatment,age_frames,age_minutes,watched,divided,died,share_divided,share_died",
    "Control,30,900.000,6,1,1,0.1667,0.1667",
    "Control,40,1200.000,3,1,0,0.3889,0.1667",
    "Control,50,1500.000,2,1,0,0.6111,0.1667",
    "Drug,10,300.000,5,0,1,0.0000,0.2000",
    "Drug,60,1800.000,3,1,0,0.2667,0.2000",
  ]
  expect whole.name == "Trial fates.csv"
  expect whole.body == "\u{feff}{lines.join("\r\n")}\r\n".bytes
  expect narrowed.text().lines()[1..] == [
    "Control,30,900.000,2,1,0,0.5000,0.0000",
    "Control,40,1200.000,1,1,0,1.0000,0.0000",
    "Drug,60,1800.000,2,1,0,0.5000,0.0000",
  ]
}

test "Treatments leads here from its warning of short times, and the help explains the tab" {
  tab = open_with(trial())
  tab.click("Treatments")
  expect tab.has_text(css(".left-out p"), "most of all for a slow treatment. See Fates, which")
  tab.click("See Fates")
  expect summary(tab) == whole_summary
  tab.click("Help")
  expect tab.is_visible("Reading Fates") and tab.has_text(css("dialog"), "“Half divided by” is")
}
