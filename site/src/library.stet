// Which version of an experiment this tab has open. Each tab has its own, so that opening an
// experiment in one doesn't redirect the taps in another.
import storage
import ./bookmark
import ./fates_fields
import ./lasting
import ./rules/experiment { Experiment }
import ./rules/versions { Version, origin_of }
import ./shelf
import ./tracking

// The version that this tab was last on, from which the open one is worked out. `kept` is a copy of
// its experiment, to show from when another tab removes it until this one knows what comes next.
data Place { version: Version, kept: Experiment? = none }

var place = Place {
  version: bookmark.recall() else Version { key: shelf.practice_origin, title: none },
}

live is_behind = @place.kept is not none and not shelf.experiments.has(@place.version.key)

// This changes with every save.
pub live open_key: Text = if @is_behind {
  @place.version.key
} else {
  shelf.find(@place.version) else shelf.find_practice() else shelf.practice_origin
}

pub live open: Experiment =
  shelf.experiments.get(@open_key) else @place.kept else shelf.fresh_practice

pub live open_origin: Text = origin_of(@open_key)
pub live is_practice = shelf.is_practice(@open_key)

// Whether the version that a question was asked about is still open, and still the latest.
pub fn is_still_at(key: Str) -> Bool { @open_key == key and not @is_behind }

pub fn save(experiment: Experiment) {
  save_version(experiment)
  if not @is_practice { lasting.ask_to_keep_storage() }
}

// This also saves the changes to other experiments that are still waiting.
pub fn save_again() { save_version(@open) }

fn save_version(experiment: Experiment) {
  work_on(shelf.save_after(Version { key: @open_key, title: @open.settings.title }, experiment))
}

pub fn switch_to(key: Str) {
  if key == @open_key { return }
  work_on(key)
  start_afresh()
}

pub fn add(experiment: Experiment) {
  switch_to(shelf.add(experiment))
  lasting.ask_to_keep_storage()
}

// For the practice experiment, this puts it back as it began.
pub fn delete_open() {
  shelf.delete(@open_key)
  move_on()
  start_afresh()
}

// Once the person opens or deletes an experiment, nothing that she typed or picked carries over.
fn start_afresh() {
  tracking.start_afresh()
  fates_fields.reset()
}

// New tabs begin where the person last worked, and not where an idle tab has been led.
fn work_on(key: Str) {
  @place = place_at(key)
  bookmark.keep_for_new_tabs(@place.version)
}

fn place_at(key: Str) -> Place {
  title = shelf.experiments.get(key)?.settings.title else shelf.fresh_practice.settings.title
  Place { version: Version { key, title }, kept: shelf.experiments.get(key) }
}

// Stops showing a version that has gone, so that whatever has taken its place opens.
fn move_on() { @place.kept = none }

task keep_bookmark {
  restart on @place.version

  bookmark.keep_for_this_tab(@place.version)
}

// A tab's place is the version that it has just saved or opened, so any other has come of another
// tab's work, or of a deletion.
task follow_open_version {
  restart on @open_key, shelf.experiments.has(@open_key)

  if @open_key != @place.version.key {
    is_later_work = versions.descends(@open_key, @place.version.key)
    if is_later_work { tracking.hear_outside_change() } else { tracking.start_afresh() }
  }

  if shelf.experiments.has(@open_key) { @place = place_at(@open_key) }
}

task catch_up {
  run while @is_behind

  await shelf.catch_up_with(copy @place.version)
  move_on()
}

live other_tabs = storage.watch("{shelf.folder}/", on.outside_change: catch_up.restart())
