import ./fixtures { Tap, id, tapped, trial }
import ./lives { Life, Lives }

test "a swap can't put an event at or before a birth, whichever cell is named first" {
  var experiment = trial()
  (one, other) = each(("1aa", "2a"), ("2a", "1aa"))
  expect swap_cells(edit experiment, id(one), id(other)) fails Refusal.not_after_birth(
    id("1aa"),
    :died(70),
    id("2a"),
    70,
  )
  expect experiment == trial()

  // 2b left one frame after 2a's birth, and reaching the end suits even a cell born at the end.
  swap_cells(edit experiment, id("2a"), id("2b"))
  swap_cells(edit experiment, id("1baa"), id("3b"))
}

test "a cell can't swap with herself, her own line or a cell that isn't there" {
  var experiment = trial()
  expect swap_cells(edit experiment, id("1a"), id("1a")) fails Refusal.same_cell(id("1a"))
  expect swap_cells(edit experiment, id("1"), id("1baa")) fails Refusal.same_line(
    id("1"),
    id("1baa"),
  )
  expect swap_cells(edit experiment, id("4b"), id("4")) fails Refusal.same_line(id("4"), id("4b"))
  expect swap_cells(edit experiment, id("1a"), id("9")) fails Refusal.no_such_cell(id("9"))
  expect swap_cells(edit experiment, id("3bb"), id("1a")) fails Refusal.no_such_cell(id("3bb"))
  expect experiment == trial()
}

// What a swap makes of one row in the flat list. The two trade outcomes, and a descendant takes the
// name and treatment of her new place.
fn after_swap(life: Life, one: Life, other: Life) -> Life {
  for (from, to) in [(one, other), (other, one)] {
    if life.id == from.id { return Life { ..life, outcome: to.outcome } }
    if life.id.descends_from(from.id) {
      path = to.id.path + life.id.path[from.id.path.size..]
      return Life { ..life, id: CellId { ..to.id, path }, treatment: to.treatment }
    }
  }

  life
}

test "a swap agrees with renaming rows, and a second one takes it back" (
  taps: List<Tap>,
  choice: u8,
) {
  var before = tapped(taps)
  for life in Lives(before).all { before.set_note(life.id, "was {life.id.name()}") }
  lives = Lives(before).all
  one = lives[Int(choice) % lives.size]
  for other in lives {
    var after = copy before
    if one.id == other.id
        or not (one.outcome.is_after(other.born) and other.outcome.is_after(one.born)) {
      expect swap_cells(edit after, one.id, other.id) fails _
    } else {
      swap_cells(edit after, one.id, other.id)
      expect Lives(after).all == lives
        .map(it => after_swap(it, one, other))
        .sorted_by(it => (it.id.family, it.id.letters()))
      swap_cells(edit after, other.id, one.id)
    }

    expect after == before
  }
}
