// Checks a figure against its value, where `step` is the unit of its last digit.
fn expect_shows(text: Str, value: F64, step: F64) {
  plain = text.replace("−", "-").replace("%", "")
  shown = plain.to_float() else panic("{text} isn't a number")
  expect (shown - value).abs() <= step * 0.500001
  expect plain.starts_with("-") == (shown < 0.0)
}

test "a figure that may be negative is its value rounded, with a minus only if that's below zero" {
  for thousandths in -1000..=1000 {
    value = F64(thousandths) / 1000.0
    expect_shows(correlation(value), value, 0.01)
    expect_shows(percent_change(value * 100.0), value * 100.0, 1.0)
  }
}
