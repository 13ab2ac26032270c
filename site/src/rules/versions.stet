// The keys that experiments are saved under. Each save is a new version with a key of its own, so
// that it can't replace work which its tab hasn't seen.
//
// A key is the version's origin and then its marks, each after an "@". A mark is "TIME-WRITER", and
// stands for that writer's saves up to that time. A writer is a tab, for as long as each of its
// saves descends from the one before. The first mark is the version's own, and the others are the
// saves that it descends from. Those that begin with "!" are saves that it has disowned.

// The title is none where it isn't known.
pub data Version { key: Text, title: Text? }

// An origin is the whole key of a first version, and all that's made from that version has it. So
// two experiments can have the same origin, if one is a version that was renamed apart.
pub fn origin_of(key: Str) -> Str { key.cut('@').0 }

fn marks(key: Str) -> List<Text> { key.split('@').list()[1..].map(mark => Text(mark)) }

fn saves(key: Str) -> List<Text> { marks(key).filter(mark => not mark.starts_with("!")) }

fn disowned(key: Str) -> List<Text> {
  marks(key).filter_map(mark => mark.strip_prefix("!").map(it => Text(it)))
}

fn writer_of(mark: Str) -> Text { mark.cut('-').1 else "" }

// A first version has no mark, and comes before every save.
fn reaches(all: [Text], key: Str) -> Bool {
  own = saves(key).first() else return not all.is_empty()
  all.any(mark => writer_of(mark) == writer_of(own) and mark >= own)
}

// Whether a tab that had `earlier` would go on with `key`, as later work on the same version.
pub fn descends(key: Str, earlier: Str) -> Bool {
  origin_of(key) == origin_of(earlier)
    and reaches(saves(key), earlier)
    and not reaches(disowned(key), earlier)
}

// The key for a save that's made from `key`, by a tab whose last save was `own_last`. It disowns
// the past that it shares with `left_behind`. An origin's keys sort by when they were made.
pub fn next_key(key: Str, own_last: Str, left_behind: [Text], now: Moment, unique_id: Str) -> Text {
  writer: Text = match saves(own_last).first() {
    some(mark) if descends(key, own_last) => writer_of(mark)
    else => unique_id
  }

  // Even if the clock has been put back, a save is later than the one that it's made from.
  time = max(now.ms(), (saves(key).first()?.cut('-').0.to_int() else 0) + 1)
  inherited = saves(key).filter(mark => writer_of(mark) != writer)
  refused = Set.of(disowned(key) + left_behind.flat_map(it => saves(it)))
  var next = "{origin_of(key)}@{time.zero_pad(15)}-{writer}"
  for mark in inherited { next.add("@{mark}") }
  for mark in refused { next.add("@!{mark}") }
  next
}

// A rival is another version with the same origin that still has the same title.
pub fn Version.is_rival_of(self, other: Version) -> Bool {
  @key != other.key
    and origin_of(@key) == origin_of(other.key)
    and (@title == other.title or other.title is none)
}

// A version that has been renamed apart stays apart, whatever it's called later.
fn Version.can_stand_in_for(self, gone: Version) -> Bool {
  @is_rival_of(gone) and disowned(@key) == disowned(gone.key)
}

// The version that's wanted or, if that has gone, one that descends from it, or else a rival. Of
// several, it's the latest that has kept the title, or just the latest.
pub fn find(all: [Version], wanted: Version) -> Text? {
  spec is_kept = any it in all { it.key == wanted.key }
  spec has_heir = any it in all { descends(it.key, wanted.key) }
  claim if is_kept { result == wanted.key }
  claim if has_heir and not is_kept { result is some(key) and descends(key, wanted.key) }
  claim (result is none)
    == not (is_kept or has_heir or any it in all { it.can_stand_in_for(wanted) })

  // It always has the same origin, and has another title only if it was made from the wanted one.
  claim if result is some(key) {
    origin_of(key) == origin_of(wanted.key) and any it in all {
      it.key == key
        and (is_kept
          or descends(key, wanted.key)
          or it.title == wanted.title
          or wanted.title is none)
    }
  }

  if all.any(it => it.key == wanted.key) { return wanted.key }
  heirs = all.filter(it => descends(it.key, wanted.key))
  choices = if heirs.is_empty() { all.filter(it => it.can_stand_in_for(wanted)) } else { heirs }
  choices.max_by(it => (it.title == wanted.title, it.key[..]))?.key
}
