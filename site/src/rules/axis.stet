// A chart's scale, with ticks at round numbers.

pub data Axis { low: F64, high: F64, step: F64 }

const most_steps = 7.0

// An axis from exactly `low` to `high`. Counts and frames are whole, and so are their ticks.
pub fn exact(low: Int, high: Int) -> Axis {
  require low < high

  Axis { low: F64(low), high: F64(high), step: max(1.0, round_step(F64(high - low))) }
}

// An axis from 0 to exactly `high`, whose ticks needn't be whole.
pub fn from_zero(high: F64) -> Axis { Axis { low: 0.0, high, step: round_step(high) } }

// An axis that holds all the values, and ends at a tick on each side.
pub fn around(values: [F64]) -> Axis {
  var low = values.min() else 0.0, high = values.max() else 0.0
  if low == high {
    (low, high) = (0.0, if high == 0.0 { 1.0 } else { high * 1.5 })
  }

  step = round_step(high - low)
  Axis { low: (low / step).floor() * step, high: (high / step).ceil() * step, step }
}

fn round_step(span: F64) -> F64 {
  unit = 10.0.pow((span / most_steps).log10().floor())
  factor = [1.0, 2.0, 5.0].first_where(it => it * unit * most_steps >= span) else 10.0
  factor * unit
}

// How far along the axis a value is, from 0 to 100.
pub fn Axis.percent(self, value: F64) -> F64 { (value - @low) / (@high - @low) * 100.0 }

pub data Tick { key label: Text, percent: F64 }

pub fn Axis.ticks(self) -> List<Tick> {
  // The slack keeps a rounding error from dropping the tick at either end.
  first = (@low / @step - 1e-6).ceil().to_int() else 0
  last = (@high / @step + 1e-6).floor().to_int() else 0
  places = (-@step.log10() - 1e-6).ceil().to_int_clamped(0, 6)
  var ticks = List<Tick>()
  for index in first..=last {
    value = F64(index) * @step
    ticks.push(Tick { label: value.to_fixed(places), percent: @percent(value) })
  }

  ticks
}
