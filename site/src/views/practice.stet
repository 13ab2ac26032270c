// The practice experiment's own time-lapse, which stands in for the facility's viewer.
import ../rules/cell { Frame }
import ../rules/lives { Lives }
import ../rules/microscope { Sprite, height, sprites, width }
import ../rules/name_tag
import ../rules/practice
import ../tracking
import ./top_bar

live truth = Lives(practice.truth())

pub view Practice(...section) {
  live frame: Frame =
    min(tracking.entry.frame else tracking.film.first_frame, tracking.film.last_frame)

  <section class="sheet" aria-label="Practice" ...>
    <div class="viewer">
      <Field frame={@frame}/>
      <input
        type="range"
        aria-label="Practice frame"
        min={tracking.film.first_frame}
        max={tracking.film.last_frame}
        value={Int(@frame)}
        on.input={tracking.step_to(value)}
      />
    </div>
    <div class="about">
      <h2>"Try it on these made-up cells"</h2>
      <p>
        "Step through the frames with the slider or the arrow keys, and watch the ringed cell. At the first frame where it has divided, died or gone, tap that key."
      </p>
      <p class="muted">"For real cells, keep this page beside your microscope's own viewer."</p>
      <button class="primary" on.click={top_bar.set_up_experiment()}>
        "Set up my own experiment"
      </button>
    </div>
  </section>
}

view Field(frame: Frame) {
  live family = @truth.of_family(tracking.family?.number else 0)
  live all = sprites(@family, frame)

  <svg viewBox="0 0 {width} {height}" role="img" aria-label="The practice cells at frame {frame}">
    <radialGradient id="cytoplasm">
      <stop offset="0.3" stop-color="#3fd6a4" stop-opacity="0.55"/>
      <stop offset="0.85" stop-color="#22a97c" stop-opacity="0.3"/>
      <stop offset="1" stop-color="#22a97c" stop-opacity="0.05"/>
    </radialGradient>
    for sprite in @all key sprite.id.name() { <Specimen sprite={sprite} all={@all}/> }
    if @family.is_empty() {
      <text x="50%" y="50%" text-anchor="middle">"Only families 1 to 9 were filmed."</text>
    }
    <text x="9" y="17">"frame {frame}"</text>
  </svg>
}

view Specimen(sprite: Sprite, all: [Sprite]) {
  <g
    class="specimen"
    data-look={sprite.look.name}
    style.translate="{sprite.center.x}px {sprite.center.y}px"
  >
    <g transform="rotate({sprite.degrees})">
      match sprite.look {
        :flat => {
          <ellipse fill="url(#cytoplasm)" rx={sprite.radius * 1.45} ry={sprite.radius * 0.95}/>
          <ellipse class="nucleus" rx={sprite.radius * 0.48} ry={sprite.radius * 0.38}/>
        }
        :round => {
          <circle class="rounded" r="10.5"/><circle class="nucleus" r="4"/>
        }
        :dividing => {
          <circle class="rounded" r="14"/><ellipse class="nucleus" rx="2.5" ry="8.5"/>
        }
        :dead => <path class="debris" d="M0 0h.1M7-4h.1M-6-5h.1M-7 4h.1M3 8h.1M10 4h.1M1-10h.1"/>
      }
    </g>
    if tracking.current?.id == sprite.id and sprite.look != :dead {
      <Ring sprite={sprite} all={all}/>
    }
  </g>
}

view Ring(sprite: Sprite, all: [Sprite]) {
  live tag = name_tag.place(sprite, all)
  live (x, y) = (@tag.middle.x - sprite.center.x, @tag.middle.y - sprite.center.y)

  <circle class="ring" r={sprite.ring_radius()}/>
  <text
    class="name"
    transform="translate({@x} {@y}) scale({@tag.scale})"
    y="4"
    text-anchor="middle"
  >
    {sprite.id.name()}
  </text>
}
