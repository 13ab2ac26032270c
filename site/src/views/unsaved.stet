// The warning that stays for as long as the browser won't save. It can't be dismissed.
import ../commands
import ../files
import ../library

pub view UnsavedWarning() {
  fn download_backup() {
    files.download_backup()
    commands.focus_display()
  }

  fn try_again() {
    library.save_again()
    commands.focus_display()
  }

  <div class="unsaved">
    <p role="alert">
      <b>"Your work isn't being saved. "</b>
      "Keep this tab open, and download a backup of each experiment that you've changed."
    </p>
    <button class="small" on.click={download_backup()}>"Download a backup"</button>
    <button class="small" on.click={try_again()}>"Try saving again"</button>
  </div>
}
