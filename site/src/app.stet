// Cell Division Tapper: a keypad for tracking cells by hand through a time-lapse.
import widgets/dialog
import widgets/toasts
import widgets/tooltips
import ./keyboard
import ./lasting { BrowserKeeper, Keeper }
import ./library
import ./listings
import ./questions
import ./rules/experiment { Experiment }
import ./shelf
import ./tracking
import ./views/keypad { Keypad }
import ./views/notes { Notes }
import ./views/practice { Practice }
import ./views/prompt { Prompt }
import ./views/results { Results }
import ./views/starting { StartFamily }
import ./views/swap { SwapButton, SwapDialog }
import ./views/top_bar { TopBar }
import ./views/unsaved { UnsavedWarning }

with Keeper = BrowserKeeper {}

// Wherever the page deletes an experiment or removes a family, the person has just said yes.
claim before shelf.delete(_) { questions.confirm_removal returned true }
claim before Experiment.remove_family(_, _) { questions.confirm_removal returned true }

view Page() {
  <div class="app" on.keydown={if not shelf.is_loading { keyboard.press(event, :page) }}>
    if not shelf.is_loading {
      <TopBar/>
      if shelf.is_incomplete {
        <p class="alert warning" role="alert">
          "Some of what's saved in this browser couldn't be read, so an experiment may be missing."
        </p>
      }
      if listings.is_in_conflict {
        <p class="alert warning" role="alert">
          "Two tabs changed this experiment separately, so both versions are in the menu above. Rename or delete one of them."
        </p>
      }
      <main>
        <section class="pad dark" aria-label="Keypad" on.keydown={keyboard.press(event, :keypad)}>
          <Prompt/>
          <Keypad/>
          if tracking.current is some(life) {
            <Notes life={life}/>
            <SwapButton id={life.id}/>
          }
          <StartFamily/>
        </section>
        if library.is_practice { <Practice class.set-aside={results.selected != :family}/> }
        <Results/>
      </main>
      <SwapDialog/>
      if shelf.has_failed_to_save { <UnsavedWarning/> }
    }
    <dialog.ConfirmDialog/>
    <toasts.ToastList/>
    <tooltips.Tooltips/>
  </div>
}
