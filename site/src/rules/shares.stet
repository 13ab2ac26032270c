// The Aalen–Johansen estimate of the shares that have divided, died or are waiting by each age.
import big { Integer }
import ./watching { Tally }

const parts_in_all = 20_000

// A share in 20,000ths, rounded down. A half is a whole number of those, and so is every point at
// which four decimals round up, so what's shown is just what the exact share would give.
pub type Share { parts: Int }

pub fn Share.is_half_or_more(self) -> Bool { 2 * @parts >= parts_in_all }

pub fn Share.percent(self) -> F64 { F64(@parts) / 200.0 }

// As in "16.7%".
pub fn Share.as_percentage(self) -> Text {
  tenths = (@parts + 10) / 20
  "{tenths / 10}.{tenths % 10}%"
}

// As in "0.1667".
pub fn Share.as_decimal(self) -> Text {
  ten_thousandths = (@parts + 1) / 2
  "{ten_thousandths / 10_000}.{(ten_thousandths % 10_000).zero_pad(4)}"
}

pub data Shares { divided: Share, died: Share, waiting: Share }

pub const all_waiting = Shares {
  divided: Share { parts: 0 },
  died: Share { parts: 0 },
  waiting: Share { parts: parts_in_all },
}

// The shares from a tally's age until the next one's.
pub data Step { tally: Tally, shares: Shares }

pub fn estimate(tallies: [Tally]) -> List<Step> {
  var exact = Exact(), steps = List<Step>()
  for tally in tallies {
    exact.advance(tally)
    steps.push(Step { tally, shares: exact.rounded_down() })
  }

  steps
}

// The shares before rounding, as fractions. Floats would make 14 steps of 1/28 fall short of a
// half. Each is counted in a unit of which `part` make one 20,000th.
type Exact { part: Integer, divided: Integer, died: Integer, waiting: Integer }
  // The shares are never negative, and add up to 100%.
  claim @divided.value() >= 0 and @died.value() >= 0 and @waiting.value() >= 0
  claim @divided.value() + @died.value() + @waiting.value() == parts_in_all * @part.value()
  claim @part.value() > 0

fn Exact.new() -> Exact {
  Exact {
    part: Integer.from_int(1),
    divided: Integer.from_int(0),
    died: Integer.from_int(0),
    waiting: Integer.from_int(parts_in_all),
  }
}

// Splits the waiting share evenly among the watched cells, and each takes hers where she goes.
fn Exact.advance(edit self, tally: Tally) {
  (per_cell, scale) = lowest_terms(@waiting, tally.watched)
  @part = @part.mul_int(scale)
  @divided = @divided.mul_int(scale).add(per_cell.mul_int(tally.divided))
  @died = @died.mul_int(scale).add(per_cell.mul_int(tally.died))
  @waiting = per_cell.mul_int(tally.watched - tally.divided - tally.died)
}

// Without this, the numbers for 10,000 cells would grow too long to work with in a second.
fn lowest_terms(above: Integer, below: Size) -> (Integer, Int) {
  common = Int(below).gcd(small(divide(above, Integer.from_int(below)).remainder))
  (divide(above, Integer.from_int(common)).quotient, below / common)
}

fn Exact.rounded_down(self) -> Shares {
  Shares { divided: @share(@divided), died: @share(@died), waiting: @share(@waiting) }
}

fn Exact.share(self, units: Integer) -> Share {
  Share { parts: small(divide(units, @part).quotient) }
}

fn divide(number: Integer, divisor: Integer) -> big.Division {
  number.div_rem_floor(divisor) else panic("no divisor here is 0")
}

fn small(number: Integer) -> Int {
  number.to_int() else panic("it's at most a count of cells or parts")
}
