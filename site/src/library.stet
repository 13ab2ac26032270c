// The experiments that are saved in this browser, and which of them is open.
import locale
import page
import storage
import ./rules/experiment { Experiment }
import ./rules/practice
import ./tracking

const practice_key = "practice"
const last_opened = "last-opened"

pub data Listing { key id: Text, title: Text, is_open: Bool }

// Stet's own notice of a failed save isn't used. Once it's dismissed it stays away, however many
// more taps go unsaved.
live saved = storage.records<Experiment>(
  "experiments",
  shows_notice: false,
  on.outside_change: tracking.hear_outside_change(),
)

// Each tab has its own, so that opening an experiment in one doesn't redirect the taps in another.
var wanted_key: Text = Storage.get(:local, last_opened) else practice_key

// The practice experiment isn't saved until it's been changed.
live fresh_practice = practice.half_tracked()

pub live open_key: Text = if @saved.all.has(@wanted_key) { @wanted_key } else { practice_key }
pub live open: Experiment = @saved.all.get(@open_key) else @fresh_practice
pub live is_practice = @open_key == practice_key
pub live is_loading = @saved.is_loading
pub live is_incomplete = @saved.is_unavailable or not @saved.unreadable.is_empty()
pub live has_failed_to_save = @saved.has_failed

// The person's own experiments by name, and then the practice one.
pub live listings: List<Listing> = {
  var own = List<Listing>()
  for id, experiment in @saved.all {
    if id == practice_key { continue }
    own.push(Listing { id, title: experiment.settings.title, is_open: id == @open_key })
  }

  locale.sort_by(edit own, it => it.title)
  title = @saved.all.get(practice_key)?.settings.title else @fresh_practice.settings.title
  own + [Listing { id: practice_key, title, is_open: @is_practice }]
}

pub fn save(experiment: Experiment) { @saved.set(@open_key, experiment) }

// This also saves the changes to other experiments that are still waiting.
pub fn save_again() { save(@open) }

pub fn switch_to(key: Str) {
  if key == @open_key { return }
  @wanted_key = key
  _ = Storage.set(:local, last_opened, key)
  tracking.start_afresh()
}

pub fn add(experiment: Experiment) {
  key = page.uuid()
  @saved.set(key, experiment)
  switch_to(key)
}

// For the practice experiment, this puts it back as it began.
pub fn delete(key: Str) {
  @saved.remove(key)
  tracking.start_afresh()
}
