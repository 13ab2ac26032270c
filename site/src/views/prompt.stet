// Says which cell to follow, and where in the time-lapse to find it.
import ../rules/lives { Life }
import ../tracking

pub view Prompt() {
  <div class="prompt" aria-live="polite">
    if tracking.current is some(life) {
      <h2>"{direction(life, tracking.notice)} " <b>"frame {life.born}"</b></h2>
      <p>"and follow " <b>{life.id.name()}</b> ", {relation(life)}."</p>
    } else {
      <h2>"Every branch is finished"</h2>
    }
  </div>
}

// The viewer was last at the frame of whatever was just recorded.
fn direction(life: Life, notice: tracking.Notice?) -> Str {
  some(:recorded(_, outcome)) = notice else return "Go to"
  match outcome {
    :unfinished => "Go to"
    _ if outcome.frame() == life.born => "Stay at"
    _ if outcome.is_after(life.born) => "Go back to"
    else => "Go on to"
  }
}

fn relation(life: Life) -> Text {
  mother = life.id.mother() else return "a starting cell"
  position = if life.id.path.last() == :a { "first" } else { "second" }
  "the {position} daughter of {mother.name()}"
}
