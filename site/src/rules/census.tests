import ./fixtures { Tap, empty, pilot, tapped }

test "an event counts from its own frame on" {
  lives = Lives(pilot())
  expect census(lives, 1)
    == Census { starting: 3, divisions: 0, deaths: 0, departures: 0, living: 3 }
  expect census(lives, 51)
    == Census { starting: 3, divisions: 6, deaths: 1, departures: 0, living: 8 }
  expect census(lives, 52)
    == Census { starting: 3, divisions: 7, deaths: 1, departures: 1, living: 8 }
  expect census(lives, 100)
    == Census { starting: 3, divisions: 10, deaths: 3, departures: 2, living: 8 }
}

test "the count is settled until the first unfinished cell is born" {
  expect settled_until(Lives(pilot())) == 34
  expect settled_until(Lives(pilot(), treatment: 1)) == 80
  expect settled_until(Lives(empty())) is none
}

test "the growth curve agrees with a census of every frame" (taps: List<Tap>) {
  lives = Lives(tapped(taps))
  steps = growth(lives)
  for frame in 1..=100 {
    expect steps.last_where(step => step.frame <= frame)?.living == census(lives, frame).living
  }
}
