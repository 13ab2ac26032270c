import ./fixtures { Tap, empty, id, pilot, tapped, trial }
import ./settings { Treatment }

fn with_frames(experiment: Experiment, first_frame: Frame, last_frame: Frame) -> Settings {
  film = Film { ..experiment.settings.film, first_frame, last_frame }
  Settings { ..experiment.settings, film }
}

expect id("3").daughter(:a).daughter(:b).name() == "3ab"
expect id("3aaaaaab").short_name() == "3aaaaaab" and id("3aaabaabb").short_name() == "3…baabb"

test "an event can be in the last frame, but not after it or in the first" {
  var experiment = empty()
  experiment.add_family(1, 0)
  expect experiment.record(id("1"), :died(101)) fails Refusal.after_last_frame(100)
  expect experiment.record(id("1"), :died(1)) fails cell.Refusal.not_after_birth(1)
  experiment.record(id("1"), :divided(100))
  experiment.record(id("1a"), :reached_end)
}

test "families keep their numbers when another is removed" {
  var experiment = pilot()
  experiment.remove_family(2)
  experiment.add_family(experiment.next_number(), 1)
  expect experiment.families.map(it => it.number) == [1, 3, 4]
  expect experiment.record(id("2"), :reached_end) fails Refusal.no_such_family
  expect experiment.add_family(4, 0) fails Refusal.number_taken
}

test "the time-lapse can't be cut short of what's been recorded" {
  var experiment = pilot()
  expect experiment.change_settings(
    with_frames(experiment, 1, 99)
  ) fails Refusal.event_outside_film(3, 100)
  expect experiment.change_settings(
    with_frames(experiment, 5, 100)
  ) fails Refusal.event_outside_film(2, 5)
  experiment.change_settings(with_frames(experiment, 4, 100))
  expect experiment.settings.film.first_frame == 4
}

test "a treatment can be removed only once no family has it" {
  var experiment = pilot()
  only_control = Settings { ..pilot().settings, treatments: [Treatment { id: 0, name: "Control" }] }
  expect experiment.change_settings(only_control) fails Refusal.treatment_in_use("Drug")
  experiment.set_treatment(3, 0)
  experiment.change_settings(only_control)
  expect experiment.set_treatment(3, 1) fails Refusal.no_such_treatment
}
