import ./fixtures { Tap, empty, id, pilot, tapped, trial }
import ./lives { Life, Lives }
import ./settings { Treatment }

fn with_frames(experiment: Experiment, first_frame: Frame, last_frame: Frame) -> Settings {
  film = Film { ..experiment.settings.film, first_frame, last_frame }
  Settings { ..experiment.settings, film }
}

expect id("3").daughter(:a).daughter(:b).name() == "3ab"
expect id("3aaaaaab").short_name() == "3aaaaaab" and id("3aaabaabb").short_name() == "3…baabb"

test "an event can be in the last frame, but not after it or in the first" {
  var experiment = empty()
  experiment.add_family(1, 0)
  expect experiment.record(id("1"), :died(101)) fails Refusal.after_last_frame(100)
  expect experiment.record(id("1"), :died(1)) fails cell.Refusal.not_after_birth(1)
  experiment.record(id("1"), :divided(100))
  experiment.record(id("1a"), :reached_end)
}

test "families keep their numbers when another is removed" {
  var experiment = pilot()
  experiment.remove_family(2)
  experiment.add_family(experiment.next_number(), 1)
  expect experiment.families.map(it => it.number) == [1, 3, 4]
  expect experiment.record(id("2"), :reached_end) fails Refusal.no_such_family
  expect experiment.add_family(4, 0) fails Refusal.number_taken
}

test "the time-lapse can't be cut short of what's been recorded" {
  var experiment = pilot()
  expect experiment.change_settings(
    with_frames(experiment, 1, 99)
  ) fails Refusal.event_outside_film(3, 100)
  expect experiment.change_settings(
    with_frames(experiment, 5, 100)
  ) fails Refusal.event_outside_film(2, 5)
  experiment.change_settings(with_frames(experiment, 4, 100))
  expect experiment.settings.film.first_frame == 4
}

test "a treatment can be removed only once no family has it" {
  var experiment = pilot()
  only_control = Settings { ..pilot().settings, treatments: [Treatment { id: 0, name: "Control" }] }
  expect experiment.change_settings(only_control) fails Refusal.treatment_in_use("Drug")
  experiment.set_treatment(3, 0)
  experiment.change_settings(only_control)
  expect experiment.set_treatment(3, 1) fails Refusal.no_such_treatment
}

test "a swap can't put an event at or before a birth, whichever cell is named first" {
  var experiment = trial()
  (one, other) = each(("1aa", "2a"), ("2a", "1aa"))
  expect experiment.swap(id(one), id(other)) fails SwapRefusal.not_after_birth(
    id("1aa"),
    :died(70),
    id("2a"),
    70,
  )
  expect experiment == trial()

  // 2b left one frame after 2a's birth, and reaching the end suits even a cell born at the end.
  experiment.swap(id("2a"), id("2b"))
  experiment.swap(id("1baa"), id("3b"))
}

test "a cell can't swap with herself, her own line or a cell that isn't there" {
  var experiment = trial()
  expect experiment.swap(id("1a"), id("1a")) fails SwapRefusal.same_cell(id("1a"))
  expect experiment.swap(id("1"), id("1baa")) fails SwapRefusal.same_line(id("1"), id("1baa"))
  expect experiment.swap(id("4b"), id("4")) fails SwapRefusal.same_line(id("4"), id("4b"))
  expect experiment.swap(id("1a"), id("9")) fails SwapRefusal.no_such_cell(id("9"))
  expect experiment.swap(id("3bb"), id("1a")) fails SwapRefusal.no_such_cell(id("3bb"))
  expect experiment == trial()
}

// What a swap makes of one row in the flat list. The two trade outcomes, and a descendant takes the
// name and treatment of her new place.
fn after_swap(life: Life, one: Life, other: Life) -> Life {
  for (from, to) in [(one, other), (other, one)] {
    if life.id == from.id { return Life { ..life, outcome: to.outcome } }
    if life.id.descends_from(from.id) {
      path = to.id.path + life.id.path[from.id.path.size..]
      return Life { ..life, id: CellId { ..to.id, path }, treatment: to.treatment }
    }
  }

  life
}

test "a swap agrees with renaming rows, and a second one takes it back" (
  taps: List<Tap>,
  choice: u8,
) {
  var before = tapped(taps)
  for life in Lives(before).all { before.set_note(life.id, "was {life.id.name()}") }
  lives = Lives(before).all
  one = lives[Int(choice) % lives.size]
  for other in lives {
    var after = copy before
    if one.id == other.id
        or not (one.outcome.is_after(other.born) and other.outcome.is_after(one.born)) {
      expect after.swap(one.id, other.id) fails _
    } else {
      after.swap(one.id, other.id)
      expect Lives(after).all == lives
        .map(it => after_swap(it, one, other))
        .sorted_by(it => (it.id.family, it.id.letters()))
      after.swap(other.id, one.id)
    }

    expect after == before
  }
}
