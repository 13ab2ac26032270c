// Turns numbers of frames into times.
import ./settings { Film }

pub table Unit | symbol: Str | in_minutes: F64 {
  seconds      | "s"         | 1.0 / 60.0
  minutes      | "min"       | 1.0
  hours        | "h"         | 60.0
}

// The whole experiment has one unit, which suits its length, so that times are easy to compare.
pub fn unit(film: Film) -> Unit {
  length = F64(film.length()) * film.minutes_per_frame
  if length > 12.0 * 60.0 { :hours } else if length > 10.0 { :minutes } else { :seconds }
}

pub fn in_unit(frames: F64, film: Film) -> F64 {
  frames * film.minutes_per_frame / unit(film).in_minutes
}

// A time such as "17.5 h", or a dash if there isn't one. Short times get a second decimal.
pub fn time(frames: F64?, film: Film) -> Text {
  amount = in_unit(frames else return "–", film)
  "{amount.to_fixed(if amount < 1.0 { 2 } else { 1 })} {unit(film).symbol}"
}
