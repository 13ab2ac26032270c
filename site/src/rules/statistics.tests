import ./fixtures { id }

type Frames = Int where 1 <= it <= 500

fn cycles_of(frames: [Int]) -> List<Cycle> { frames.map(it => Cycle { id: id("1a"), frames: it }) }

fn pairs_of(frames: [(Int, Int)]) -> List<Sisters> {
  frames.map(((a, b)) => Sisters { mother: id("1"), a, b })
}

test "the spread of cycle times" {
  expect spread(cycles_of([])) is none
  expect spread(cycles_of([7]))
    == Spread { mean: 7.0, deviation: none, lower_quartile: 7.0, median: 7.0, upper_quartile: 7.0 }
  expect spread(cycles_of([9, 1, 1, 1]))
    == Spread { mean: 3.0, deviation: 4.0, lower_quartile: 1.0, median: 1.0, upper_quartile: 3.0 }
}

test "sisters are set against cells that aren't sisters" {
  pairs = pairs_of([(20, 24), (30, 22)])
  expect sister_gap(pairs) == 6.0

  // The other four differences are 10, 2, 6 and 2.
  expect non_sister_gap(pairs) == 5.0
  expect sister_gap([]) is none and non_sister_gap(pairs[..1]) is none
}

test "the non-sisters' gap is the mean over every two cells" (frames: List<(Frames, Frames)>) {
  pairs = pairs_of(frames.map(((a, b)) => (Int(a), Int(b))))
  var gaps = List<Int>()
  for i, one in pairs {
    for other in pairs[..i] {
      for gap in [one.a - other.a, one.a - other.b, one.b - other.a, one.b - other.b] {
        gaps.push(gap.abs())
      }
    }
  }

  if pairs.size >= 2 {
    expect non_sister_gap(pairs) == F64(gaps.sum()) / F64(gaps.size)
  }
}

test "the correlation doesn't depend on which sister is called a" {
  // The mean is 4, the products add up to 2 × 6, and the squares to 20.
  expect sister_correlation(pairs_of([(1, 3), (3, 5), (6, 6)]))?.to_fixed(3) == "0.600"
  expect sister_correlation(pairs_of([(3, 1), (3, 5), (6, 6)]))?.to_fixed(3) == "0.600"
  expect sister_correlation(pairs_of([(1, 1), (2, 2), (6, 6)])) == 1.0
  expect sister_correlation(pairs_of([(5, 5), (5, 5), (5, 5)])) is none
  expect sister_correlation(pairs_of([(1, 1), (2, 2)])) is none
}
