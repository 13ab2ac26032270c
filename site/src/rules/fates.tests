import big { Integer }
import ./cell { Cell }
import ./fixtures { Tap, tapped, trial }

test "the shares are unknown past the oldest watched age, unless none was left waiting" {
  control = by_treatment(trial(), Births {})[0]
  expect control.shares_at(50) is not none and control.shares_at(51) is none
  early = by_treatment(trial(), Births { up_to: 10 })[0]
  expect early.shares_at(99)?.divided.as_percentage() == "100.0%"
  taxol = by_treatment(trial(), Births {})[2]
  expect taxol.shares_at(0) is none and taxol.half_divided_by() is none
}

// The slow model walks the trees, and then every age in turn, with fractions that it never reduces.
data Daughter { family: Size, born: Int, outcome: cell.Outcome }

fn descendants(family: Size, mother: Cell) -> List<Daughter> {
  :divided(born) = mother.outcome else return []
  mother.daughters.flat_map(
    it => [Daughter { family, born, outcome: it.outcome }] + descendants(family, it)
  )
}

fn Daughter.is_seen_in(self, frame: Int) -> Bool {
  match @outcome {
    :divided(at) | :died(at) => frame <= at
    :left(at) => frame < at
    :reached_end => frame <= 100
    :unfinished => false
  }
}

fn percentage(above: Integer, below: Integer) -> Text {
  rounded = above.mul_int(2000).add(below).div_rem_floor(below.mul_int(2))?.quotient.to_int()
  "{(F64(rounded else panic("no whole is 0")) / 10.0).to_fixed(1)}%"
}

fn expect_model(found: Fates, daughters: [Daughter]) {
  counted = daughters.filter(it => it.outcome is not :unfinished)
  expect (found.counted.size, found.unfinished) == (counted.size, daughters.size - counted.size)
  expect found.families() == Set.of(counted.map(it => it.family)).size

  var divided = Integer.from_int(0), died = Integer.from_int(0)
  var waiting = Integer.from_int(1), whole = Integer.from_int(1)
  var half: Int? = none, oldest: Int? = none, oldest_of_five: Int? = none
  for age in 0..=99 {
    n = counted.count(it => it.is_seen_in(it.born + age))
    d = counted.count(it => it.outcome is :divided(at) and at - it.born == age)
    x = counted.count(it => it.outcome is :died(at) and at - it.born == age)
    if n >= 5 { oldest_of_five = age }
    if n > 0 {
      oldest = age
      divided = divided.mul_int(n).add(waiting.mul_int(d))
      died = died.mul_int(n).add(waiting.mul_int(x))
      waiting = waiting.mul_int(n - d - x)
      whole = whole.mul_int(n)
    }

    if half is none and divided.mul_int(2).compare(whole) >= 0 { half = age }
    expect found.watched_at(age) == n
    expect (found.shares_at(age) is none) == (n == 0 and not waiting.is_zero())
    if found.shares_at(age) is some(shown) {
      expect [shown.divided, shown.died, shown.waiting].map(it => it.as_percentage())
        == [divided, died, waiting].map(it => percentage(it, whole))
    }
  }

  expect found.half_divided_by() == half
  expect found.oldest_age(1) == oldest and found.oldest_age(5) == oldest_of_five
}

test "the fates agree with a slow model, at every age" (taps: List<Tap>, from: u8?, up_to: u8?) {
  experiment = tapped(taps)
  (first, last) = (from.map(it => Int(it) % 60), up_to.map(it => 100 - Int(it) % 60))
  all = by_treatment(experiment, Births { from: first, up_to: last })
  expect all.map(it => it.name) == ["Control", "Drug"]
  for found in all {
    daughters = experiment.families
      .filter(it => it.treatment == found.treatment)
      .flat_map(it => descendants(it.number, it.founder))
    expect_model(found, daughters.filter(it => (first else 0) <= it.born <= (last else 100)))
  }
}
