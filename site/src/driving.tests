// The steps and readings that the page tests share.
import json
import test_tabs { BrowserTab, TabStorageArea, css, open_tab, wait }
import ./lasting { Keeper }
import ./rules/experiment { Experiment }

// The real one would move every test that saves to Chromium. site/test/lasting_storage.py tries it.
pub data FakeKeeper {}

pub FakeKeeper is Keeper {
  fn ask(self) -> Keeper.ask { :done }
}

pub fn open_page() -> BrowserTab {
  tab = open_tab("/")
  wait(1s)
  tab
}

// Opens the page in a browser that has this experiment saved under the key "first", and open.
pub fn open_with(experiment: Experiment) -> BrowserTab {
  tab = open_page()
  tab.store_file("experiments/first", json.encode(experiment).bytes)
  for area in [TabStorageArea.local, :session] { tab.store(area, "last-opened", "first") }
  tab.reload()
  wait(1s)
  tab
}

// It waits for any save first, and then for the page to load.
pub fn reload(tab: BrowserTab) {
  wait(1s)
  tab.reload()
  wait(1s)
}

// Reads back what the browser has on disk for the experiment that was last opened or saved.
pub fn stored(tab: BrowserTab) -> Experiment? {
  stored_under(tab, try tab.stored(:local, "last-opened"))
}

pub fn stored_under(tab: BrowserTab, key: Str) -> Experiment? {
  json.try_decode<Experiment>((try tab.stored_file("experiments/{key}")).text())
}

// For a test in which one save after another fails. Unlike a real browser, the simulated one
// doesn't take back a removal that came earlier in a failed save. Asking for layout leaves it.
pub fn use_chromium(tab: BrowserTab) { _ = tab.bounding_box(css("html")) }

// Reads the percentage in an attribute, to the nearest tenth.
pub fn percent(tab: BrowserTab, selector: Str, name: Str) -> Text {
  text = tab.attribute(css(selector), name) else panic("{selector} has no {name}")
  (text.replace("%", "").to_float() else panic("{text} isn't a number")).to_fixed(1)
}

// Reads a table's body, with a line for each row.
pub fn rows(tab: BrowserTab, label: Str) -> List<Text> {
  table = "table[aria-label='{label}']"
  columns = tab.count(css("{table} thead th"))
  tab.texts(css("{table} tbody :is(td, th)")).chunks(columns).map(row => row.join(" | "))
}

// Picks a cell in the large tree.
pub fn pick(tab: BrowserTab, name: Str) { tab.press_in("Cell {name}", "enter") }

pub fn choose(tab: BrowserTab, menu: Str, item: Str) {
  tab.click(menu)
  tab.click(css("[role^=menuitem]", text: item))
}

// Taps a frame's digits, and then an outcome's key.
pub fn tap(tab: BrowserTab, frame: Int, outcome: Str) {
  for digit in "{frame}".chars { tab.click(css(".digits button", text: "{digit}")) }
  tab.click(outcome)
}

// Presses a key for each character, wherever the focus is.
pub fn press_keys(tab: BrowserTab, keys: Str) {
  for key in keys.chars { tab.press("{key}") }
}

// Swaps the keypad's cell with another, or leaves the dialog open if that's refused.
pub fn swap_with(tab: BrowserTab, name: Str) {
  tab.click("Swap with…")
  tab.type("The other cell's full name", name)
  tab.click("Swap")
}

pub fn change_setting(tab: BrowserTab, field: Str, text: Str) {
  tab.click("Settings")
  tab.type(field, text)
  tab.click("Save")
}

pub fn delete_experiment(tab: BrowserTab) {
  choose(tab, "Experiments", "Delete this experiment…")
  tab.click("Delete")
}

pub fn start_practice_over(tab: BrowserTab) {
  choose(tab, "Experiments", "Start the practice over…")
  tab.click("Start over")
}

// It waits for the file to be read.
pub fn open_backup(tab: BrowserTab, contents: Str, name: Str = "backup.json") {
  tab.add_file(name, "application/json", contents.bytes)
  tab.type(css("input[type=file]"), name)
  wait(1s)
}

// It does nothing but wait, unless a save has failed.
pub fn retry_saving(tab: BrowserTab) {
  if tab.is_visible("Try saving again") { tab.click("Try saving again") }
  wait(1s)
}

// Makes two versions of Trial, which `one` has open, and returns the other version's tab. In `one`,
// 4b divides at 45, but that isn't on disk until its next save. In the other she divides at 60.
pub fn fork(one: BrowserTab, opens_after_failure: Bool = false) -> BrowserTab {
  early: BrowserTab? = if opens_after_failure { none } else { open_page() }
  one.set_storage_full(true)
  tap(one, 45, "Divided")
  wait(1s)
  one.set_storage_full(false)
  two = early else open_page()
  tap(two, 60, "Divided")
  wait(1s)
  two
}

fn download(tab: BrowserTab, item: Str) -> Text {
  earlier = tab.downloads().size
  choose(tab, "Download", item)
  [file] = tab.downloads()[earlier..] else panic("there should be one new download")
  file.text()
}

pub fn backup(tab: BrowserTab) -> Text { download(tab, "Backup (JSON)") }

// The spreadsheet's rows, without its headings.
pub fn spreadsheet(tab: BrowserTab) -> List<Text> {
  download(tab, "Spreadsheet of cells (CSV)").lines()[1..].map(line => Text(line))
}

pub fn open_title(tab: BrowserTab) -> Text { tab.texts(css(".chooser")).join("") }

// The labels in the Experiments menu.
pub fn listed(tab: BrowserTab) -> List<Text> {
  tab.click("Experiments")
  labels = tab.texts(css("[role=menuitemradio]"))
  tab.press("escape")
  labels
}

// All that a new tab offers, apart from the practice experiment.
pub fn own_experiments() -> List<Experiment> {
  tab = open_page()
  var kept = List<Experiment>()
  for position in 1..listed(tab).size {
    tab.click("Experiments")
    tab.click(css("[role=menuitemradio]:nth-child({position})"))
    kept.push(json.decode<Experiment>(backup(tab)))
  }

  kept
}

pub fn prompt(tab: BrowserTab) -> Text { tab.texts(css(".prompt h2, .prompt p")).join(" ") }

pub fn display(tab: BrowserTab) -> Text { tab.texts(css("#frame strong")).join("") }

pub fn notice(tab: BrowserTab) -> Text { tab.texts(css("#notice")).join("") }

// All that the keypad shows.
pub fn keypad(tab: BrowserTab) -> List<Text> {
  [prompt(tab), display(tab), notice(tab), "{tab.is_disabled("Undo")} {tab.is_disabled("Redo")}"]
}
