// The bar along the top, for choosing an experiment and setting it up.
import icons { Icon }
import uploads
import widgets/menus
import ../files
import ../library
import ../listings
import ../questions
import ./help { Help }
import ./settings_form { SettingsDialog }

type Overlay = new_experiment | settings | help

var overlay: Overlay? = none

pub fn set_up_experiment() { @overlay = :new_experiment }

pub view TopBar() {
  <header>
    <Logo/>
    <h1>"Cell Division Tapper"</h1>
    <ExperimentMenu/>
    <button
      class="ghost icon"
      aria-label="Settings"
      data-tip="Settings"
      on.click={@overlay = :settings}
    >
      <Icon name={icons.settings_2}/>
    </button>
    <FileButtons/>
    <button class="ghost icon" aria-label="Help" data-tip="Help" on.click={@overlay = :help}>
      <Icon name={icons.circle_question_mark}/>
    </button>
  </header>
  match @overlay {
    some(:new_experiment) => <SettingsDialog is_new={true} on.close={@overlay = none}/>
    some(:settings) => <SettingsDialog
      key={library.open_origin}
      is_new={false}
      on.close={@overlay = none}
    />
    some(:help) => <Help on.close={@overlay = none}/>
    none => {}
  }
}

view ExperimentMenu() {
  <menus.Menu aria-label="Experiments" class="chooser">
    view label() {
      <span>{library.open.settings.title}</span><Icon name={icons.chevron_down}/>
    }
    for listing in listings.all {
      <menus.RadioItem checked={listing.is_open} on.click={library.switch_to(listing.version_key)}>
        {listing.label}
      </menus.RadioItem>
    }
    <hr/>
    <menus.MenuItem on.click={set_up_experiment()}>"New experiment…"</menus.MenuItem>
    <menus.MenuItem on.click={questions.delete_open_experiment()}>
      if library.is_practice { "Start the practice over…" } else { "Delete this experiment…" }
    </menus.MenuItem>
  </menus.Menu>
}

view FileButtons() {
  <uploads.FileButton
    class="ghost end"
    aria-label="Open a backup"
    accept=".json"
    multiple={false}
    on.files={for file in value { files.open_backup(file) }}
  >
    <Icon name={icons.folder_open}/><span class="wide-only">"Open a backup"</span>
  </uploads.FileButton>
  <menus.Menu class="ghost" aria-label="Download">
    view label() {
      <Icon name={icons.download}/><span class="wide-only">"Download"</span>
    }
    <menus.MenuItem on.click={files.download_spreadsheet()}>
      "Spreadsheet of cells (CSV)"
    </menus.MenuItem>
    <menus.MenuItem on.click={files.download_backup()}>"Backup (JSON)"</menus.MenuItem>
  </menus.Menu>
}

view Logo() {
  <svg viewBox="0 0 32 32" width="30" height="30" aria-hidden="true">
    <rect width="32" height="32" rx="9" fill="#0d1614"/>
    <g fill="#5cf0ae"><circle cx="11" cy="19" r="6.5"/><circle cx="21" cy="13" r="6.5"/></g>
    <g fill="#0d1614"><circle cx="10" cy="19.6" r="2.2"/><circle cx="22" cy="12.4" r="2.2"/></g>
  </svg>
}
