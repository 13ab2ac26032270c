// Says which cell to follow, and where in the time-lapse to find it.
import ../rules/lives { Life }
import ../tracking
import ../words

pub view Prompt() {
  <div class="prompt" aria-live="polite">
    match tracking.current {
      some(life) if life.outcome is :unfinished => {
        <h2>"{direction(life, tracking.notice)} " <b>"frame {life.born}"</b></h2>
        <p>"and follow " <b>{life.id.name()}</b> ", {relation(life)}."</p>
      }
      some(life) => {
        <h2 class="correcting">"Correcting " <b>{life.id.name()}</b></h2>
        <p>"It {words.outcome_phrase(life.outcome)}. What you tap replaces that."</p>
      }
      none => <h2>"Every branch is finished"</h2>
    }
  </div>
}

// The viewer was last at the frame of whatever was just recorded.
fn direction(life: Life, notice: tracking.Notice?) -> Str {
  some(:recorded(_, outcome)) = notice else return "Go to"
  match outcome {
    :unfinished => "Go to"
    _ if outcome.frame() == life.born => "Stay at"
    _ if outcome.is_after(life.born) => "Go back to"
    else => "Go on to"
  }
}

fn relation(life: Life) -> Text {
  mother = life.id.mother() else return "a starting cell"
  position = if life.id.path.last() == :a { "first" } else { "second" }
  "the {position} daughter of {mother.name()}"
}
