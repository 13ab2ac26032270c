// Takes how many cells were watched, divided and died at each age from 1 on.
fn shares_after(counts: [(Size, Size, Size)]) -> List<Shares> {
  var tallies = List<Tally>()
  for i, (watched, divided, died) in counts {
    tallies.push(Tally { age: i + 1, watched, divided, died })
  }

  estimate(tallies).map(step => step.shares)
}

fn percentages(shares: Shares) -> Text {
  [shares.divided, shares.died, shares.waiting].map(it => it.as_percentage()).join(" ")
}

test "divisions and deaths at one age are taken from the same waiting share" {
  expect shares_after([(6, 1, 1), (3, 1, 0), (2, 1, 0), (1, 0, 1)]).map(it => percentages(it))
    == ["16.7% 16.7% 66.7%", "38.9% 16.7% 44.4%", "61.1% 16.7% 22.2%", "61.1% 38.9% 0.0%"]
}

test "exactly half counts, however many steps it takes" {
  half = each(1..60)
  shares = shares_after(List.filled_by(2 * half, i => (Size(2 * half - i), Size(1), Size(0))))
  expect shares.find_where(it => it.divided.is_half_or_more()) == half - 1
}

// With k = 10^9, this leaves (k + 1)/(2k + 1) × (2k + 2)/(2k + 3) waiting, which is half and
// 10^-19.
test "a share that's the least bit under half doesn't count, though it shows as 50.0%" {
  last = shares_after([(2_000_000_001, 1_000_000_000, 0), (2_000_000_003, 1, 0)])[1]
  expect last.divided.as_percentage() == "50.0%" and not last.divided.is_half_or_more()
}

test "a tie is rounded up, and anything under it down" {
  expect percentages(shares_after([(80, 1, 3)])[0]) == "1.3% 3.8% 95.0%"
  expect percentages(shares_after([(80_000_001, 1_000_000, 0)])[0]) == "1.2% 0.0% 98.8%"
  expect shares_after([(160, 1, 0)])[0].divided.as_decimal() == "0.0063"
  expect shares_after([(160_000_001, 1_000_000, 0)])[0].divided.as_decimal() == "0.0062"
  expect shares_after([(3, 3, 0)])[0].divided.as_decimal() == "1.0000"
}
