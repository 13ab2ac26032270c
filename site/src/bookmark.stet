// What the browser notes of where a tab was, so that a page that loads can begin there.
import page
import ./rules/versions { Version }

const key_entry = "last-opened"
const title_entry = "last-opened-title"

// A tab goes back to its own version, and a new tab begins with whichever was used last.
pub fn recall() -> Version? { read_from(:session) else read_from(:local) }

pub fn keep_for_this_tab(version: Version) { write_to(:session, version) }

pub fn keep_for_new_tabs(version: Version) { write_to(:local, version) }

fn read_from(area: page.StorageArea) -> Version? {
  Version { key: try Storage.get(area, key_entry), title: Storage.get(area, title_entry) }
}

fn write_to(area: page.StorageArea, version: Version) {
  _ = Storage.set(area, key_entry, version.key)
  _ = Storage.set(area, title_entry, version.title)
}
