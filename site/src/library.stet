// Which version of an experiment this tab has open.
import page
import storage
import ./lasting
import ./rules/experiment { Experiment }
import ./rules/versions { Version, origin_of }
import ./shelf
import ./tracking

const last_opened = "last-opened"
const last_title = "last-opened-title"

// Each tab has its own, so that opening an experiment in one doesn't redirect the taps in another.
// A new tab begins with whichever was used last.
var wanted: Version = recall(:session)
  else recall(:local)
  else Version { key: shelf.practice_origin, title: none }

task remember_for_reload {
  restart on @wanted

  store_wanted(:session)
}

fn recall(area: page.StorageArea) -> Version? {
  Version { key: try Storage.get(area, last_opened), title: Storage.get(area, last_title) }
}

fn store_wanted(area: page.StorageArea) {
  _ = Storage.set(area, last_opened, @wanted.key)
  _ = Storage.set(area, last_title, @wanted.title)
}

// A copy of the wanted version, which stays open from when another tab removes it until this one
// knows what comes next.
var held: Experiment? = none

// A tab wants the version that it has just saved or opened, so any other is another tab's doing.
task watch_open_version {
  restart on @open_key, shelf.experiments.has(@open_key)

  if @open_key != @wanted.key {
    was_changed = versions.descends(@open_key, @wanted.key)
    if was_changed { tracking.hear_outside_change() } else { tracking.start_afresh() }
  }

  if shelf.experiments.has(@open_key) { hold(@open_key) }
}

task catch_up {
  run while @is_outdated

  await shelf.catch_up_with(copy @wanted)
  @held = none
}

live other_tabs = storage.watch("{shelf.folder}/", on.outside_change: catch_up.restart())

// The key changes with every save, and the origin only when another experiment is opened.
pub live open_key: Text = if @is_outdated {
  @wanted.key
} else {
  shelf.find(@wanted) else shelf.find_practice() else shelf.practice_origin
}

pub live open_origin: Text = origin_of(@open_key)
pub live open: Experiment = shelf.experiments.get(@open_key) else @held else shelf.fresh_practice
pub live is_outdated = @held is not none and not shelf.experiments.has(@wanted.key)
pub live is_practice = shelf.is_practice(@open_key)

// Whether the version that a question was asked about is still open, and still the latest.
pub fn is_still_at(key: Str) -> Bool { @open_key == key and not @is_outdated }

pub fn save(experiment: Experiment) {
  add_version(experiment)
  if not @is_practice { lasting.ask_to_keep_storage() }
}

fn add_version(experiment: Experiment) {
  remember(shelf.save_after(Version { key: @open_key, title: @open.settings.title }, experiment))
}

fn hold(key: Str) {
  @held = shelf.experiments.get(key)
  @wanted = Version { key, title: (@held else shelf.fresh_practice).settings.title }
}

fn remember(key: Str) {
  hold(key)
  store_wanted(:local)
}

// This also saves the changes to other experiments that are still waiting.
pub fn save_again() { add_version(@open) }

// How often this tab has opened an experiment. A rival version, or the practice started over, has
// the same origin as the one before it.
pub var openings = 0

pub fn switch_to(key: Str) {
  if key == @open_key { return }
  remember(key)
  @openings += 1
  tracking.start_afresh()
}

pub fn add(experiment: Experiment) {
  switch_to(shelf.add(experiment))
  lasting.ask_to_keep_storage()
}

// For the practice experiment, this puts it back as it began.
pub fn delete(key: Str) {
  shelf.delete(key)
  @held = shelf.experiments.get(@wanted.key)
  @openings += 1
  tracking.start_afresh()
}
