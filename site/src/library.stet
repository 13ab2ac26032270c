// The experiments that are saved in this browser, and which of them is open.
import locale
import page
import storage
import ./lasting
import ./rules/experiment { Experiment }
import ./rules/lives { Lives }
import ./rules/practice
import ./rules/versions { Version, origin_of }
import ./tracking

const practice_origin = "practice"
const folder = "experiments"
const last_opened = "last-opened"
const last_title = "last-opened-title"

// Two tabs that change an experiment without seeing each other's work leave a version each. Those
// are rivals until one is renamed or deleted, and their labels tell them apart.
pub data Listing { key id: Text, title: Text, label: Text, is_open: Bool, has_rival: Bool }

// Stet's own notice of a failed save isn't used. Once it's dismissed it stays away, however many
// more taps go unsaved.
live saved = storage.records<Experiment>(folder, shows_notice: false)

// Each tab has its own, so that opening an experiment in one doesn't redirect the taps in another.
// A new tab begins with whichever was used last.
var wanted: Version = recall(:session)
  else recall(:local)
  else Version { key: practice_origin, title: none }

task remember_for_reload {
  restart on @wanted

  store_wanted(:session)
}

fn recall(area: page.StorageArea) -> Version? {
  Version { key: try Storage.get(area, last_opened), title: Storage.get(area, last_title) }
}

fn store_wanted(area: page.StorageArea) {
  _ = Storage.set(area, last_opened, @wanted.key)
  _ = Storage.set(area, last_title, @wanted.title)
}

// A copy of the wanted version, which stays open from when another tab removes it until this one
// knows what comes next.
var held: Experiment? = none

// A tab wants the version that it has just saved or opened, so any other is another tab's doing.
task watch_open_version {
  restart on @open_key, @saved.all.has(@open_key)

  if @open_key != @wanted.key {
    was_changed = versions.descends(@open_key, @wanted.key)
    if was_changed { tracking.hear_outside_change() } else { tracking.start_afresh() }
  }

  if @saved.all.has(@open_key) { hold(@open_key) }
}

// `saved` can hear that a version has gone before it hears of the next one, so only the disk can
// tell a save from a deletion.
task catch_up {
  run while @is_outdated

  if await keys_on_disk() is some(on_disk) {
    await until @found_key == versions.find(on_disk.map(key => version(key)), @wanted)
  } else {
    await until @found_key is not none
  }

  @held = none
}

live other_tabs = storage.watch("{folder}/", on.outside_change: catch_up.restart())

fn keys_on_disk() -> List<Text>? {
  files = try await Storage.files("{folder}/{@open_origin}")
  files.map(((path, _)) => Text(path[folder.size + 1..]))
}

// The practice experiment isn't saved until it's been changed.
live fresh_practice = practice.half_tracked()

// A version that hasn't been read yet may well have the title that's wanted.
fn version(key: Str) -> Version {
  Version { key, title: @saved.all.get(key)?.settings.title else @wanted.title }
}

live all_versions: List<Version> =
  @saved.all.map((key, it) => Version { key, title: it.settings.title })

live found_key: Text? = versions.find(@all_versions, @wanted)

live practice_key: Text = versions.find(@all_versions, Version {
  key: practice_origin,
  title: @fresh_practice.settings.title,
}) else practice_origin

// The key changes with every save, and the origin only when another experiment is opened.
pub live open_key: Text = if @is_outdated { @wanted.key } else { @found_key else @practice_key }

pub live open_origin: Text = origin_of(@open_key)
pub live open: Experiment = @saved.all.get(@open_key) else @held else @fresh_practice
pub live is_outdated = @held is not none and not @saved.all.has(@wanted.key)
pub live is_practice = @open_origin == practice_origin
pub live is_loading = @saved.is_loading
pub live is_incomplete = @saved.is_unavailable or not @saved.unreadable.is_empty()
pub live has_failed_to_save = @saved.has_failed
pub live is_in_conflict = @listings.any(it => it.is_open and it.has_rival)

// The person's own experiments by name, and then the practice one.
pub live listings: List<Listing> = {
  var all = @saved.all.map((key, experiment) => listing(key, experiment))
  if not @saved.all.has(@practice_key) { all.push(listing(practice_origin, @fresh_practice)) }
  locale.sort_by(edit all, it => it.label)
  all.sorted_by(it => origin_of(it.id) == practice_origin)
}

fn listing(key: Text, experiment: Experiment) -> Listing {
  title = experiment.settings.title
  has_rival = not rivals(Version { key, title }).is_empty()
  label = if has_rival {
    "{title} ({Lives(experiment).all.size.with_noun("cell", "cells")})"
  } else {
    title
  }

  Listing { id: key, title, label, is_open: key == @open_key, has_rival }
}

fn rivals(own: Version) -> List<Text> {
  @all_versions.filter(it => it.is_rival_of(own)).map(it => it.key)
}

// Whether the version that a question was asked about is still open, and still the latest.
pub fn is_still_at(key: Str) -> Bool { @open_key == key and not @is_outdated }

pub fn save(experiment: Experiment) {
  add_version(experiment)
  if not @is_practice { lasting.ask_to_keep_storage() }
}

var last_saved_key = ""

// Only the version that this one was made from is removed. The browser does both or neither.
fn add_version(experiment: Experiment) {
  (replaced, title) = (copy @open_key, copy @open.settings.title)

  // A version that's renamed is an experiment of its own, and leaves the shared past to its rivals.
  is_renamed = experiment.settings.title != title
  left_behind = if is_renamed { rivals(Version { key: replaced, title }) } else { [] }
  key = versions.next_key(replaced, @last_saved_key, left_behind, Clock.now(), page.uuid())
  @last_saved_key = key
  @saved.set(key, experiment)
  if @saved.all.has(replaced) { @saved.remove(replaced) }
  remember(key)
}

fn hold(key: Str) {
  @held = @saved.all.get(key)
  @wanted = Version { key, title: (@held else @fresh_practice).settings.title }
}

fn remember(key: Str) {
  hold(key)
  store_wanted(:local)
}

// This also saves the changes to other experiments that are still waiting.
pub fn save_again() { add_version(@open) }

// How often this tab has opened an experiment. A rival version, or the practice started over, has
// the same origin as the one before it.
pub var openings = 0

pub fn switch_to(key: Str) {
  if key == @open_key { return }
  remember(key)
  @openings += 1
  tracking.start_afresh()
}

pub fn add(experiment: Experiment) {
  key = page.uuid()
  @saved.set(key, experiment)
  switch_to(key)
  lasting.ask_to_keep_storage()
}

// For the practice experiment, this puts it back as it began.
pub fn delete(key: Str) {
  @saved.remove(key)
  @held = @saved.all.get(@wanted.key)
  @openings += 1
  tracking.start_afresh()
}
