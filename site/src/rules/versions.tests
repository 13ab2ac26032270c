fn version(key: Str, title: Text? = "Trial") -> Version { Version { key, title } }

test "a version that has gone leads to the latest one with its origin" {
  start = Clock.now()
  first = next_key("trial", "", [], start, "z")
  second = next_key(first, "", [], start + 1s, "a")
  all = [second, next_key("trials", "", [], start + 1h, "b"), first].map(it => version(it))
  expect find(all, version("trial")) == second and find(all, version(first)) == first
  expect find(all, version("tri")) is none
}

// These keys have one mark each, as all had before a key said what it descends from.
test "two versions that were saved with no ancestors are told apart by their titles" {
  trial = version("trial@001800000000000-a-b")
  other = version("trial@001800000000009-c-d", title: "Other")
  expect find([other], trial) is none
  expect find([trial, other], version("trial@001700000000000-e-f")) == trial.key
  expect find([trial, other], version("trial@001700000000000-e-f", title: none)) == other.key
  renamed = version(next_key(trial.key, "", [], Clock.now(), "g-h"), title: "Third")
  expect find([renamed, other], trial) == renamed.key
}

test "a key doesn't grow while two tabs take turns" {
  var key = "trial", own_last: List<Text> = ["", ""]
  for turn in 0..100 {
    key = next_key(key, own_last[turn % 2], [], Clock.now(), "{turn}")
    own_last[turn % 2] = key
  }

  expect marks(key).size == 2
}

// Any of three tabs saves from any version there has been, by a clock that may go back.
data Save { tab: u8, parent: u8, second: u8 }
type Saves = List<Save> where it.size <= 16

test "a key descends from exactly the versions that it was made from" (history: Saves) {
  var keys: List<Text> = ["trial"], ancestors: List<List<Int>> = [[]]
  var own_last: List<Text> = ["", "", ""]
  start = Clock.now()
  for number, save in history {
    (tab, parent) = (Int(save.tab) % 3, Int(save.parent) % keys.size)
    key = next_key(keys[parent], own_last[tab], [], start + 1s * Int(save.second % 4), "{number}")
    own_last[tab] = key
    keys.push(key)
    ancestors.push(ancestors[parent] + [parent])
  }

  expect Set.of(keys).size == keys.size
  for later, key in keys {
    for earlier, other in keys {
      if earlier != later { expect descends(key, other) == ancestors[later].has(earlier) }
    }
  }
}
