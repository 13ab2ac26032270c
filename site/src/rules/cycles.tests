import ./fixtures { Tap, id, pilot, tapped }
import ./lives { Lives }

test "only cells seen from birth to division have a cycle time" {
  expect cycles(Lives(pilot()).all).map(it => "{it.id.name()} {it.frames}")
    == ["1a 20", "1aa 30", "1ab 22", "1b 24", "2a 40", "3a 50", "3b 60"]
  expect left_out(Lives(pilot()).all)
    == LeftOut { starting: 3, died: 3, left: 2, reached_end: 6, unfinished: 2 }
}

test "a cell whose sister left the view is in no pair" {
  expect sisters(Lives(pilot()).all) == [
    Sisters { mother: id("1"), a: 20, b: 24 },
    Sisters { mother: id("1a"), a: 30, b: 22 },
    Sisters { mother: id("3"), a: 50, b: 60 },
  ]
}

test "every cell has a cycle time or one reason why it hasn't" (taps: List<Tap>) {
  lives = Lives(tapped(taps)).all
  others = left_out(lives)
  expect lives.size - cycles(lives).size
    == others.starting + others.died + others.left + others.reached_end + others.unfinished
}
