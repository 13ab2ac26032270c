// The starting cell divides at 10, and its daughter a divides at 30 and b dies at 25.
fn family() -> Cell {
  var cell = Cell()
  cell.record([], 1, :divided(10))
  cell.record([:a], 1, :divided(30))
  cell.record([:b], 1, :died(25))
  cell
}

test "a division makes two unfinished daughters" {
  var cell = Cell()
  cell.record([], 1, :divided(10))
  expect cell.daughters == [Cell(), Cell()]
}

test "an event has to come after the cell's birth, and not in the same frame" {
  var cell = family()
  expect cell.record([:a, :b], 1, :died(30)) fails Refusal.not_after_birth(30)
  expect cell.record([], 1, :left(1)) fails Refusal.not_after_birth(1)
  cell.record([:a, :b], 1, :died(31))
  expect cell.latest_frame() == 31
}

test "a division can be moved up to its daughters' events, and keeps them" {
  var cell = family()
  expect cell.record([], 1, :divided(25)) fails Refusal.not_before_daughter(:b, 25)
  cell.record([], 1, :divided(24))
  expect cell.daughters == family().daughters
}

test "a cell that didn't divide after all loses its descendants" {
  var cell = family()
  cell.record([:a], 1, :left(28))
  expect cell.daughters[0].daughters.is_empty()
  expect cell.record([:a, :a], 1, :reached_end) fails Refusal.no_such_cell
}

test "a note stays with its cell through a correction" {
  var cell = family()
  cell.set_note([:b], "upper left")
  cell.record([:b], 1, :unfinished)
  expect cell.daughters.map(it => it.note) == ["", "upper left"]
  expect cell.set_note([:b, :a], "nobody") fails Refusal.no_such_cell
}
