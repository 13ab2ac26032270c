// The figures that compare cycle times. They're all in frames.
import sorted
import ./cycles { Cycle, Sisters }

pub data Spread {
  mean: F64,
  // This is the sample's standard deviation, which one value doesn't have.
  deviation: F64?,
  lower_quartile: F64,
  median: F64,
  upper_quartile: F64,
}

pub fn spread(cycles: [Cycle]) -> Spread? {
  values = cycles.map(cycle => F64(cycle.frames))
  quartiles = try sorted.quantiles(values, [0.25, 0.5, 0.75])
  mean = values.sum() / F64(values.size)
  squares = values.sum(value => (value - mean) * (value - mean))
  deviation: F64? = if values.size > 1 { (squares / F64(values.size - 1)).sqrt() } else { none }
  Spread {
    mean,
    deviation,
    lower_quartile: quartiles[0],
    median: quartiles[1],
    upper_quartile: quartiles[2],
  }
}

// How much longer a time is than the one that it's compared with, as a percentage.
pub fn percent_longer(time: F64?, reference: F64?) -> F64? {
  ((try time) / (try reference) - 1.0) * 100.0
}

// The mean difference between two sisters.
pub fn sister_gap(pairs: [Sisters]) -> F64? {
  if pairs.is_empty() { return none }
  F64(pairs.sum(pair => pair.gap())) / F64(pairs.size)
}

// The mean difference between two of the same cells that aren't each other's sisters, which is
// what to judge the sisters' own gap by.
pub fn non_sister_gap(pairs: [Sisters]) -> F64? {
  if pairs.size < 2 { return none }
  frames = pairs.flat_map(pair => [pair.a, pair.b]).sorted()

  // In order, each value is the larger in `rank` differences, and the smaller in the rest.
  var all_gaps = 0
  for rank, value in frames { all_gaps += value * (2 * rank - (frames.size - 1)) }

  F64(all_gaps - pairs.sum(pair => pair.gap())) / F64(2 * pairs.size * (pairs.size - 1))
}

// Which sister is called a is arbitrary, so this is Pearson's r with each pair taken both ways
// round. It's none for fewer than three pairs, or if every cycle time is the same.
pub fn sister_correlation(pairs: [Sisters]) -> F64? {
  if pairs.size < 3 { return none }
  mean = F64(pairs.sum(pair => pair.a + pair.b)) / F64(2 * pairs.size)
  offsets = pairs.map(pair => (F64(pair.a) - mean, F64(pair.b) - mean))
  squares = offsets.sum(((a, b)) => a * a + b * b)
  if squares == 0.0 { return none }
  offsets.sum(((a, b)) => 2.0 * a * b) / squares
}
