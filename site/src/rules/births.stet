// The frames of birth that the fates are narrowed to.
import big { Integer }
import unicode
import ./cell { Frame }

// Both ends are included, and none is no limit.
pub data Births { from: Int? = none, up_to: Int? = none }

pub type Problem = bad_from | bad_up_to | reversed

pub fn Births.has(self, born: Frame) -> Bool {
  claim result
    == not ((@from is some(first) and born < first) or (@up_to is some(last) and born > last))

  (@from else born) <= born <= (@up_to else born)
}

// Reads the two fields as they were typed.
pub fn Births.read(from: Str, up_to: Str) -> Births fails Problem {
  first = read_limit(from, :bad_from)
  last = read_limit(up_to, :bad_up_to)
  if first is some(low) and last is some(high) and low.compare(high) > 0 { fail Problem.reversed }
  Births { from: first.map(it => as_int(it)), up_to: last.map(it => as_int(it)) }
}

fn read_limit(typed: Str, problem: Problem) -> Integer? fails Problem {
  text = unicode.trim(typed)
  if text.is_empty() { return none }
  number = Integer.parse_decimal(text, max_digits: text.size) else fail problem
  if number.negative { fail problem }
  number
}

// A number that's too large for an Int is after every frame, and so is the largest Int.
fn as_int(limit: Integer) -> Int { limit.to_int() else Int.max_value() }
