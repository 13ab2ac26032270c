fn film(minutes_per_frame: F64) -> Film {
  Film { first_frame: 0, last_frame: 200, minutes_per_frame }
}

expect time(35.0, film(30.0)) == "17.5 h"
expect time(1.0, film(5.0)) == "0.08 h"
expect time(11.0, film(2.0)) == "22.0 min"
expect time(40.0, film(0.05)) == "120.0 s"
expect time(none, film(30.0)) == "–"
