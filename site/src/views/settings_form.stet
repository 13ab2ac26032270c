// The dialog for setting up an experiment, or for changing the one that's open.
import icons { Icon }
import widgets/dialog
import ../library
import ../rules/experiment { Experiment }
import ../rules/settings
import ../rules/settings_draft { SettingsDraft }
import ../tracking
import ../words

pub view SettingsDialog(is_new: Bool, on.close) {
  var draft = if is_new { SettingsDraft {} } else { SettingsDraft.of(library.open.settings) }
  var drafted_from = library.open.settings
  var were_watched = false
  var problem: Text? = none

  live heading = if is_new { "New experiment" } else { "Settings" }
  live in_use: List<Size> = if is_new { [] } else { library.open.families.map(it => it.treatment) }

  // A tick speaks only for the frame and the cells that it was given for.
  task untick {
    restart on @draft.last_frame, tracking.survivors

    @were_watched = false
  }

  fn submit() {
    if not is_new and library.open.settings != @drafted_from {
      @drafted_from = library.open.settings
      @draft = SettingsDraft.of(@drafted_from)
      @problem = "Another tab has changed the settings to these, so make your change again."
      return
    }

    finished = @draft.finish() catch e {
      @problem = e.message
      return
    }

    if is_new {
      library.add(Experiment(finished))
    } else {
      tracking.change_settings(finished, @were_watched) catch why {
        @problem = words.experiment_refusal(why)
        return
      }
    }

    on.close()
  }

  <dialog.AlertDialog aria-label={@heading} on.close={on.close()}>
    <form on.submit={submit()}>
      <h2>{@heading}</h2>
      <label>"Name" <input autofocus autocomplete="off" value={edit @draft.title}/></label>
      <div class="film">
        <label>"First frame" <input inputmode="numeric" value={edit @draft.first_frame}/></label>
        <label>"Last frame" <input inputmode="numeric" value={edit @draft.last_frame}/></label>
        <label>
          "Minutes per frame" <input inputmode="decimal" value={edit @draft.minutes_per_frame}/>
        </label>
      </div>
      if not is_new {
        <EarlierStartWarning first_frame={@draft.first_frame}/>
        <LongerFilmWarning last_frame={@draft.last_frame} were_watched={edit @were_watched}/>
      }
      <Treatments draft={edit @draft} in_use={@in_use}/>
      if @problem is some(message) { <p class="alert danger" role="alert">{message}</p> }
      <footer>
        <button type="button" on.click={on.close()}>"Cancel"</button>
        <button class="primary">
          if is_new { "Create" } else { "Save" }
        </button>
      </footer>
    </form>
  </dialog.AlertDialog>
}

view EarlierStartWarning(first_frame: Int?) {
  live starting = library.open.families.size

  if first_frame is some(first) and first < tracking.film.first_frame and @starting > 0 {
    <p class="alert warning" role="status">
      "{@starting.with_noun("starting cell", "starting cells")} will count as living from frame {first}."
    </p>
  }
}

view LongerFilmWarning(last_frame: Int?, edit were_watched: Bool) {
  live survivors = tracking.survivors.size

  if last_frame is some(last) and last > tracking.film.last_frame and @survivors > 0 {
    cells = @survivors.with_noun("cell", "cells")
    <p class="alert warning" role="status">
      if @were_watched {
        "{cells} will stay finished, as having reached the end at frame {last}."
      } else {
        "{cells} will be reopened, having reached only the old end at frame {tracking.film.last_frame}."
      }
    </p>
    <label>
      <input type="checkbox" checked={edit @were_watched}/>
      "I already watched them to frame {last}"
    </label>
  }
}

view Treatments(edit draft: SettingsDraft, in_use: [Size]) {
  fn add() {
    id = @draft.add_treatment()
    Window.focus("treatment-{id}")
  }

  <fieldset class="treatments">
    <legend>"Treatments"</legend>
    <small>"The others are compared with the first. One that a family has can't be removed."</small>
    for i, treatment in @draft.treatments {
      <div class="swatch" data-hue={settings.hue(treatment.id)}>
        <input
          id="treatment-{treatment.id}"
          aria-label="Treatment {i + 1}"
          autocomplete="off"
          value={edit @draft.treatments[i].name}
        />
        <button
          type="button"
          class="ghost icon"
          aria-label="Remove treatment {i + 1}"
          disabled={@draft.treatments.size == 1 or in_use.has(treatment.id)}
          on.click={@draft.treatments.retain(it => it.id != treatment.id)}
        >
          <Icon name={icons.x}/>
        </button>
      </div>
    }
    <button type="button" class="ghost small" on.click={add()}>
      <Icon name={icons.plus}/>"Add a treatment"
    </button>
  </fieldset>
}
