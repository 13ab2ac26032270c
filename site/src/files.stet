// Getting an experiment out of the browser, and back in.
import json
import widgets/toasts
import ./library
import ./listings
import ./rules/experiment { Experiment }
import ./rules/fates { Fates }
import ./rules/report
import ./rules/settings { Settings }

pub fn download_spreadsheet() {
  download(".csv", "text/csv", report.spreadsheet(library.open))
}

pub fn download_fates(all: [Fates]) {
  download(" fates.csv", "text/csv", report.fates_spreadsheet(all, library.open.settings.film))
}

pub fn download_backup() {
  download(".json", "application/json", json.encode(library.open))
}

fn download(ending: Str, content_type: Str, text: Str) {
  name = "{library.open.settings.title}{ending}"
  Files.download(Files.from_bytes(name, content_type, text.bytes))
}

// A backup is always added as another experiment, so an old one can't replace newer work.
pub action open_backup(file: File) {
  queue if running

  text = (await Files.read_text(file)) else ""
  var opened = json.try_decode<Experiment>(text) else return toasts.show(
    "“{Files.name(file)}” isn't a backup from this page, or is damaged.",
    kind: :error,
  )

  title = unused_title(opened.settings.title)
  opened.change_settings(Settings { ..opened.settings, title }) catch _ { panic("any title fits") }
  library.add(opened)
  toasts.show("Opened “{title}”.", kind: :success)
}

fn unused_title(wanted: Str) -> Text {
  var title: Text = wanted, copies = 1
  while listings.all.any(it => it.title == title) {
    copies += 1
    title = "{wanted} ({copies})"
  }

  title
}
