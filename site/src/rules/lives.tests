import ./fixtures { id, pilot }

test "a treatment's cells are listed mothers first, and are born at their mother's division" {
  lives = Lives(pilot(), treatment: 1).all
  expect lives.map(it => "{it.id.name()} {it.born}")
    == ["3 1", "3a 20", "3aa 70", "3ab 70", "3b 20", "3ba 80", "3bb 80"]
  expect lives.map(it => it.is_starting()) == [true, false, false, false, false, false, false]
}

test "a cell is found by its id" {
  lives = Lives(pilot())
  expect lives.all.size == 23
  expect lives.find(id("2b"))?.outcome == :left(52)
  expect lives.find(id("2ba")) is none
}

test "a cell is found by her whole name, whatever its capitals and surrounding spaces" {
  lives = Lives(pilot())
  expect lives.named(each("1ab", " 1AB ", "\u{a0}1aB\t"))?.id == id("1ab")
  expect lives.named(each("", "ab", "1 ab", "11ab", "1abc", "2ba")) is none
}
