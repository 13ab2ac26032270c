// The versions of experiments that are saved in this browser, which every tab shares.
import page
import storage
import ./rules/experiment { Experiment }
import ./rules/practice
import ./rules/versions { Version, origin_of }

pub const folder = "experiments"

// Stet's own notice of a failed save isn't used. Once it's dismissed it stays away, however many
// more taps go unsaved.
live saved = storage.records<Experiment>(folder, shows_notice: false)

// Each version's experiment, by its key. A change shows here at once, even if it can't be saved.
pub live experiments = @saved.all

pub live is_loading = @saved.is_loading
pub live is_incomplete = @saved.is_unavailable or not @saved.unreadable.is_empty()
pub live has_failed_to_save = @saved.has_failed

// The practice's first version is never saved, so it's on the shelf only once it's been changed.
pub const practice_origin = "practice"
pub live fresh_practice = practice.half_tracked()

pub fn is_practice(key: Str) -> Bool { origin_of(key) == practice_origin }

live all_versions: List<Version> =
  @saved.all.map((key, it) => Version { key, title: it.settings.title })

// The key of this version, or of the one that has taken its place.
pub fn find(wanted: Version) -> Text? { versions.find(@all_versions, wanted) }

pub fn find_practice() -> Text? {
  find(Version { key: practice_origin, title: @fresh_practice.settings.title })
}

// The keys of a version's rivals.
pub fn rivals(own: Version) -> List<Text> {
  @all_versions.filter(it => it.is_rival_of(own)).map(it => it.key)
}

// Waits until `find` can be trusted about a version that has gone. `saved` can hear that it has
// gone before it hears of the next one, so only the disk can tell a save from a deletion.
pub fn catch_up_with(gone: Version) {
  if await keys_on_disk(origin_of(gone.key)) is some(keys) {
    await until find(gone) == versions.find(keys.map(key => presumed(key, gone)), gone)
  } else {
    await until find(gone) is not none
  }
}

fn keys_on_disk(origin: Str) -> List<Text>? {
  files = try await Storage.files("{folder}/{origin}")
  files.map(((path, _)) => Text(path[folder.size + 1..]))
}

// A version that hasn't been read yet may well have the title of the one that has gone.
fn presumed(key: Str, gone: Version) -> Version {
  Version { key, title: @saved.all.get(key)?.settings.title else gone.title }
}

// Saves a first version, and returns its key.
pub fn add(experiment: Experiment) -> Text {
  key = page.uuid()
  @saved.set(key, experiment)
  key
}

// The key that this tab last made, so that its next save can go on with the same mark.
var own_last_key = ""

// Saves the version that comes after `earlier`, and returns its key. Only `earlier` is removed, and
// the browser does both or neither.
pub fn save_after(earlier: Version, experiment: Experiment) -> Text {
  // A version that's renamed is an experiment of its own, and leaves the shared past to its rivals.
  left_behind = if earlier.title == experiment.settings.title { [] } else { rivals(earlier) }
  key = versions.next_key(earlier.key, @own_last_key, left_behind, Clock.now(), page.uuid())
  @own_last_key = key
  @saved.set(key, experiment)
  if @saved.all.has(earlier.key) { @saved.remove(earlier.key) }
  key
}

pub fn delete(key: Str) { @saved.remove(key) }
