// The experiments that are saved in this browser, and which of them is open.
import storage
import ./rules/experiment { Experiment }
import ./rules/practice
import ./tracking

pub const practice_key = "practice"

live saved =
  storage.records<Experiment>("experiments", on.outside_change: tracking.hear_outside_change())

// The practice experiment isn't saved until it's been changed.
live fresh_practice = practice.half_tracked()

pub live is_loading = @saved.is_loading
pub live open: Experiment = @saved.all.get(practice_key) else @fresh_practice

pub fn save(experiment: Experiment) { @saved.set(practice_key, experiment) }
