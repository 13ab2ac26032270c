// A button for each treatment, which begins a family from a cell in the first frame.
import ../commands
import ../library
import ../rules/settings
import ../tracking

pub view StartFamily() {
  fn start(treatment: Size) {
    tracking.start_family(treatment)
    commands.focus_display()
  }

  <div class="starting" class.due={tracking.current is none}>
    <h3>"Add a starting cell"</h3>
    for treatment in library.open.settings.treatments {
      <button
        class="small"
        data-hue={settings.hue(treatment.id)}
        aria-label="Add a starting cell in {treatment.name}"
        on.click={if event.click_count < 2 { start(treatment.id) }}
      >
        <span class="swatch">{treatment.name}</span>
      </button>
    }
  </div>
}
