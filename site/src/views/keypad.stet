// The display, the digits and the four keys that say what became of a cell.
import icons { Icon }
import widgets/shortcuts
import ../commands { OutcomeKey }
import ../tracking
import ../words

const digit_rows = [7, 8, 9, 4, 5, 6, 1, 2, 3, 0]

pub view Keypad() {
  <Display/>
  <fieldset class="keys" aria-label="Keys" disabled={tracking.current is none}>
    <div class="digits">
      for digit in digit_rows {
        <button class.zero={digit == 0} on.click={tracking.type_digit(digit)}>"{digit}"</button>
      }
      <button aria-label="Erase a digit" on.click={tracking.erase()}>
        <Icon name={icons.delete}/>
      </button>
    </div>
    <div class="outcomes">
      for outcome_key in OutcomeKey.all { <OutcomeButton outcome_key={outcome_key}/> }
    </div>
  </fieldset>
  <Status/>
}

// It isn't an <input>, which would bring up a phone's own keyboard and swallow the letter keys.
view Display() {
  live entry = tracking.entry

  <div class="display">
    <button aria-label="Previous frame" on.click={tracking.step(-1)}>
      <Icon name={icons.chevron_left}/>
    </button>
    <div
      id="frame"
      role="spinbutton"
      tabindex="0"
      aria-label="Frame"
      aria-valuemin={tracking.film.first_frame}
      aria-valuemax={tracking.film.last_frame}
      aria-valuenow={@entry.frame}
    >
      <small>"Frame"</small>
      <strong class.typed={@entry.is_typed}>
        if @entry.frame is some(frame) { "{frame}" } else { "–" }
      </strong>
      <small>"of {tracking.film.last_frame}"</small>
    </div>
    <button aria-label="Next frame" on.click={tracking.step(1)}>
      <Icon name={icons.chevron_right}/>
    </button>
  </div>
}

// A double click counts once, or its second half would land on the next cell.
view OutcomeButton(outcome_key: OutcomeKey) {
  <button
    data-outcome={outcome_key.name}
    aria-label={outcome_key.label}
    aria-keyshortcuts={outcome_key.letter}
    on.click={if event.click_count < 2 { commands.record(outcome_key) }}
  >
    match outcome_key {
      :divided => <Icon name={icons.git_fork}/>
      :died => <Icon name={icons.x}/>
      :left => <Icon name={icons.arrow_up_right}/>
      :reached_end => <Icon name={icons.arrow_right_to_line}/>
    }
    <span>{outcome_key.label}</span>
    <shortcuts.KeyCaps keys={outcome_key.letter}/>
  </button>
}

view Status() {
  <div class="last-press">
    <p id="notice" role="status" class.refused={tracking.notice is some(:refused(_))}>
      match tracking.notice {
        some(:recorded(id, outcome)) => "{id.short_name()} {words.outcome_phrase(outcome)}."
        some(:swapped(id, other)) => "{id.short_name()} and {other.short_name()} swapped."
        some(:refused(reason)) => "{reason}"
        some(:undone) => "Undone."
        some(:redone) => "Redone."
        none => "When something happens, enter the first frame that shows it, and tap what it was."
      }
    </p>
    <button
      class="ghost icon"
      aria-label="Undo"
      data-tip="Undo"
      disabled={not tracking.can_undo}
      on.click={tracking.undo_change()}
    >
      <Icon name={icons.undo_2}/>
    </button>
    <button
      class="ghost icon"
      aria-label="Redo"
      data-tip="Redo"
      disabled={not tracking.can_redo}
      on.click={tracking.redo_change()}
    >
      <Icon name={icons.redo_2}/>
    </button>
  </div>
}
