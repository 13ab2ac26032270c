// What the Experiments menu offers.
import locale
import ./library
import ./rules/experiment { Experiment }
import ./rules/lives { Lives }
import ./rules/versions { Version }
import ./shelf

// Two tabs that change an experiment without seeing each other's work leave a version each. Those
// are rivals until one is renamed or deleted, and their labels tell them apart.
pub data Listing { key version_key: Text, title: Text, label: Text, is_open: Bool, has_rival: Bool }

// The person's own experiments by name, and then the practice one.
pub live all: List<Listing> = {
  var found = shelf.experiments.map((key, experiment) => listing(key, experiment))
  if shelf.find_practice() is none {
    found.push(listing(shelf.practice_origin, shelf.fresh_practice))
  }

  locale.sort_by(edit found, it => it.label)
  found.sorted_by(it => shelf.is_practice(it.version_key))
}

pub live is_in_conflict = @all.any(it => it.is_open and it.has_rival)

fn listing(key: Text, experiment: Experiment) -> Listing {
  title = experiment.settings.title
  has_rival = not shelf.rivals(Version { key, title }).is_empty()
  label = if has_rival {
    "{title} ({Lives(experiment).all.size.with_noun("cell", "cells")})"
  } else {
    title
  }

  Listing { version_key: key, title, label, is_open: key == library.open_key, has_rival }
}
