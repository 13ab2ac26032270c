// The Aalen–Johansen estimate of the shares that have divided, died or are waiting by each age.
import big { Integer }
import ./watching { Tally }

const parts_in_all = 20_000

// A share in 20,000ths, rounded down. A half is a whole number of those, and so is every point at
// which four decimals round up, so what's shown is just what the exact share would give.
pub type Share { parts: Int }

pub fn Share.is_half_or_more(self) -> Bool {
  // Rounding down has changed nothing here.
  claim every above: Int, below: Int {
    if below > 0 and @is_floor_of(above, below) { result == (2 * above >= below) }
  }

  2 * @parts >= parts_in_all
}

pub fn Share.percent(self) -> F64 { F64(@parts) / 200.0 }

// As in "16.7%".
pub fn Share.as_percentage(self) -> Text {
  tenths = (@parts + 10) / 20
  "{tenths / 10}.{tenths % 10}%"
}

// As in "0.1667".
pub fn Share.as_decimal(self) -> Text {
  ten_thousandths = (@parts + 1) / 2
  "{ten_thousandths / 10_000}.{(ten_thousandths % 10_000).zero_pad(4)}"
}

pub data Shares { divided: Share, died: Share, waiting: Share }

pub const all_waiting = Shares {
  divided: Share { parts: 0 },
  died: Share { parts: 0 },
  waiting: Share { parts: parts_in_all },
}

// The shares from a tally's age until the next one's.
pub data Step { tally: Tally, shares: Shares }

// Three shares, each of which is so many out of `whole`.
spec data Fractions { divided: Int, died: Int, waiting: Int, whole: Int }

// The estimate as it's defined, with nothing reduced or rounded. The code never calls this.
spec fn defined(tallies: [Tally]) -> Fractions {
  // The shares are never negative, and add up to 100%.
  claim result.divided >= 0 and result.died >= 0 and result.waiting >= 0
  claim result.divided + result.died + result.waiting == result.whole and result.whole > 0

  last = tallies.last() else return Fractions { divided: 0, died: 0, waiting: 1, whole: 1 }
  defined(tallies[..tallies.size - 1]).after(last)
}

spec fn Fractions.after(self, tally: Tally) -> Fractions {
  Fractions {
    divided: @divided * tally.watched + @waiting * tally.divided,
    died: @died * tally.watched + @waiting * tally.died,
    waiting: @waiting * (tally.watched - tally.divided - tally.died),
    whole: @whole * tally.watched,
  }
}

spec fn Shares.follow(self, earlier: Shares) -> Bool {
  @divided.parts >= earlier.divided.parts and @died.parts >= earlier.died.parts
}

spec fn Share.is_floor_of(self, above: Int, below: Int) -> Bool {
  @parts * below <= parts_in_all * above < (@parts + 1) * below
}

spec fn Shares.are_floors_of(self, exact: Fractions) -> Bool {
  @divided.is_floor_of(exact.divided, exact.whole)
    and @died.is_floor_of(exact.died, exact.whole)
    and @waiting.is_floor_of(exact.waiting, exact.whole)
}

// Whether there's a step for each tally, with the estimate from that tally and those before it.
pub spec fn is_estimate(steps: [Step], tallies: [Tally]) -> Bool {
  steps.size == tallies.size and every i, step in steps {
    step.tally == tallies[i] and step.shares.are_floors_of(defined(tallies[..i + 1]))
  }
}

pub fn estimate(tallies: [Tally]) -> List<Step> {
  claim is_estimate(result, tallies)

  // Divided and died never fall with age.
  claim every later in 0..result.size {
    every earlier in 0..later { result[later].shares.follow(result[earlier].shares) }
  }

  var exact = Exact(), steps = List<Step>()
  for done, tally in tallies {
    invariant exact.equals(defined(tallies[..done]))
    invariant every step in steps { exact.is_at_least(step.shares) }

    exact.advance(tally)
    steps.push(Step { tally, shares: exact.rounded_down() })
  }

  steps
}

// The shares before rounding, as fractions. Floats would make 14 steps of 1/28 fall short of a
// half. Each is counted in a unit of which `part` make one 20,000th.
type Exact { part: Integer, divided: Integer, died: Integer, waiting: Integer }
  // The shares are never negative, and add up to 100%.
  claim @divided.value() >= 0 and @died.value() >= 0 and @waiting.value() >= 0
  claim @divided.value() + @died.value() + @waiting.value() == parts_in_all * @part.value()
  claim @part.value() > 0

spec fn Exact.equals(self, other: Fractions) -> Bool {
  whole = parts_in_all * @part.value()
  @divided.value() * other.whole == other.divided * whole
    and @died.value() * other.whole == other.died * whole
    and @waiting.value() * other.whole == other.waiting * whole
}

spec fn Exact.is_at_least(self, shown: Shares) -> Bool {
  @divided.value() >= shown.divided.parts * @part.value()
    and @died.value() >= shown.died.parts * @part.value()
}

fn Exact.new() -> Exact {
  Exact {
    part: Integer.from_int(1),
    divided: Integer.from_int(0),
    died: Integer.from_int(0),
    waiting: Integer.from_int(parts_in_all),
  }
}

// Splits the waiting share evenly among the watched cells, and each takes hers where she goes.
fn Exact.advance(edit self, tally: Tally) {
  claim every before: Fractions {
    if (old self).equals(before) { @equals(before.after(tally)) }
  }

  claim every shown: Shares {
    if (old self).is_at_least(shown) { @is_at_least(shown) }
  }

  // Divided and died never fall.
  claim @divided.value() * old @part.value() >= old @divided.value() * @part.value()
  claim @died.value() * old @part.value() >= old @died.value() * @part.value()

  (per_cell, scale) = lowest_terms(@waiting, tally.watched)
  @part = @part.mul_int(scale)
  @divided = @divided.mul_int(scale).add(per_cell.mul_int(tally.divided))
  @died = @died.mul_int(scale).add(per_cell.mul_int(tally.died))
  @waiting = per_cell.mul_int(tally.watched - tally.divided - tally.died)
}

// Without this, the numbers for 10,000 cells would grow too long to work with in a second.
fn lowest_terms(above: Integer, below: Size) -> (Integer, Int) {
  require below > 0
  claim result.1 > 0 and result.0.value() * below == above.value() * result.1

  division = divide(above, Integer.from_int(below))
  remainder = small(division.remainder)
  common = Int(below).gcd(remainder)
  (division.quotient.mul_int(below / common).add_int(remainder / common), below / common)
}

fn Exact.rounded_down(self) -> Shares {
  claim every same: Fractions {
    if same.whole > 0 and @equals(same) { result.are_floors_of(same) }
  }

  claim @is_at_least(result)
  claim every shown: Shares {
    if @is_at_least(shown) { result.follow(shown) }
  }

  rounded = Shares { divided: @share(@divided), died: @share(@died), waiting: @share(@waiting) }
  prove every same: Fractions {
    if same.whole > 0 and @equals(same) { rounded.are_floors_of(same) }
  } by {
    same_floor(rounded.divided, @divided.value(), @part.value(), same.divided, same.whole)
    same_floor(rounded.died, @died.value(), @part.value(), same.died, same.whole)
    same_floor(rounded.waiting, @waiting.value(), @part.value(), same.waiting, same.whole)
  }

  rounded
}

fn Exact.share(self, units: Integer) -> Share {
  claim result.parts * @part.value() <= units.value() < (result.parts + 1) * @part.value()

  Share { parts: small(divide(units, @part).quotient) }
}

// Equal fractions round down to the same share.
proof fn same_floor(share: Share, units: Int, part: Int, above: Int, below: Int) {
  require part > 0 and below > 0 and units * below == above * parts_in_all * part
  require share.parts * part <= units < (share.parts + 1) * part
  claim share.is_floor_of(above, below)
}

fn divide(number: Integer, divisor: Integer) -> big.Division {
  number.div_rem_floor(divisor) else panic("no divisor here is 0")
}

fn small(number: Integer) -> Int {
  number.to_int() else panic("it's at most a count of cells or parts")
}
