fn labels(axis: Axis) -> Text { axis.ticks().map(tick => tick.label).join(" ") }

expect labels(exact(1, 120)) == "20 40 60 80 100 120"
expect labels(exact(0, 2)) == "0 1 2"
expect labels(around([13.5, 27.0])) == "12 14 16 18 20 22 24 26 28"
expect labels(around([0.32, 0.68])) == "0.3 0.4 0.5 0.6 0.7"
expect labels(around([20.0])) == "0 5 10 15 20 25 30"
expect exact(10, 30).percent(15.0) == 25.0

test "an axis has room for every value, and a few ticks" (thousandths: List<u32>) {
  values = thousandths.map(it => F64(it) / 1000.0)
  axis = around(values)
  expect values.all(value => -0.001 < axis.percent(value) < 100.001)
  expect 2 <= axis.ticks().size <= 10
}
