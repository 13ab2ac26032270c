const film = Film { first_frame: 1, last_frame: 100, minutes_per_frame: 5.0 }

test "typing replaces the suggested frame, and then adds digits" {
  expect Entry.at(34).with_digit(5).with_digit(0).frame == 50
  expect Entry.at(34).erased().with_digit(9).frame == 39
  expect Entry.at(34).erased().erased().erased().frame is none
}

test "a seventh digit is ignored" {
  var entry = Entry.at(1)
  for digit in 1..=7 { entry = entry.with_digit(digit) }
  expect entry.frame == 123_456
}

test "steps stay within the time-lapse, and the next digit starts afresh" {
  expect Entry.at(95).stepped(10, 1, film).frame == 100
  expect Entry.at(5).stepped(-10, 1, film).frame == 1
  expect Entry.at(5).erased().stepped(1, 20, film).frame == 21
  expect Entry.at(1).with_digit(4).stepped(1, 1, film).with_digit(7).frame == 7
}
