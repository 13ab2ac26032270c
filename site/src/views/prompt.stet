// Says which cell to follow, and where in the time-lapse to find it.
import ../questions
import ../rules/lives { Life }
import ../tracking
import ../words

pub view Prompt() {
  <div class="prompt" aria-live="polite">
    match tracking.current {
      some(life) if life.outcome is :unfinished => {
        <h2>"{direction(life, tracking.notice)} " <b>"frame {life.born}"</b></h2>
        <p>"and follow " <b>{life.id.short_name()}</b> ", {relation(life)}."</p>
      }
      some(life) => {
        <h2 class="correcting">"Correcting " <b>{life.id.short_name()}</b></h2>
        <p>"It {words.outcome_phrase(life.outcome)}. A tap replaces that."</p>
        <div class="row">
          <button class="link" on.click={questions.record_outcome(:unfinished)}>
            "Mark as unfinished"
          </button>
          <button class="link" on.click={tracking.stop_correcting()}>"Leave it as it is"</button>
        </div>
      }
      none if tracking.lives.all.is_empty() => {
        <h2>"Pick a cell in " <b>"frame {tracking.film.first_frame}"</b></h2>
        <p>"and add it as a starting cell, below."</p>
      }
      none => {
        <h2>"Every branch is " <b>"finished"</b></h2>
        <p>"Add another starting cell, or look over the results."</p>
      }
    }
  </div>
}

// The viewer was last at the frame of whatever was just recorded.
fn direction(life: Life, notice: tracking.Notice?) -> Str {
  some(:recorded(_, outcome)) = notice else return "Go to"
  if outcome is :unfinished { return "Go to" }
  viewer = outcome.frame() else tracking.film.last_frame
  if life.born == viewer { return "Stay at" }
  if life.born < viewer { "Go back to" } else { "Go on to" }
}

fn relation(life: Life) -> Text {
  mother = life.id.mother() else return "a starting cell"
  position = if life.id.path.last() == :a { "first" } else { "second" }
  "the {position} daughter of {mother.short_name()}"
}
