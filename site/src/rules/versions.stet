// The keys that experiments are saved under. Each save is a new version with a key of its own, so
// that it can't replace work which its tab hasn't seen.

// An experiment's first version has the experiment's id as its whole key.
pub fn experiment_of(key: Str) -> Str { key.cut('@').0 }

// An experiment's keys sort by when they were made.
pub fn next_key(key: Str, now: Moment, unique_id: Str) -> Text {
  "{experiment_of(key)}@{now.ms().zero_pad(15)}-{unique_id}"
}

// The version that's wanted or, if that has gone, the latest of the same experiment.
pub fn find(keys: [Text], wanted: Text) -> Text? {
  claim if keys.has(wanted) { result == wanted }
  claim if result is some(key) {
    keys.has(key) and experiment_of(key) == experiment_of(wanted)
  }

  claim (result is none) == every key in keys { experiment_of(key) != experiment_of(wanted) }

  if keys.has(wanted) { return wanted }
  keys.filter(key => experiment_of(key) == experiment_of(wanted)).max()
}

test "a version that has gone leads to the latest one of its own experiment" {
  start = Clock.now()
  first = next_key("trial", start, "z")
  second = next_key(first, start + 1s, "a")
  keys: List<Text> = [second, next_key("trials", start + 1h, "b"), first]
  expect find(keys, "trial") == second and find(keys, first) == first
  expect find(keys, "tri") is none
}
