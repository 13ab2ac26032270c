// A treatment's step curve in a Chart, and the marks that go with it.
import ../rules/cell { Frame }
import ../rules/settings

// From this frame or age until the next level's, a curve is this far down, as a percentage.
pub data Level { from: Frame, y: F64 }

// The mark on a curve at the frame or age that's picked. Its place is in percentages.
pub data Dot { x: F64, y: F64, radius: F64 }

// It's solid from its first level up to `solid_until`, if any, and then dashed up to `end`.
pub view Curve(
  treatment: Size,
  levels: [Level],
  solid_until: Frame?,
  end: Frame,
  x_of: fn(Frame) -> F64,
  dot: Dot?,
) {
  live start: Frame = levels[0].from
  live solid: Text? = solid_until.map(last => staircase(levels, @start, last, x_of))
  live dashed: Text = staircase(levels, solid_until else @start, end, x_of)

  <g data-hue={settings.hue(treatment)}>
    <svg viewBox="0 0 100 100" preserveAspectRatio="none">
      if @solid is some(path) { <path class="solid" d={path}/> }
      <path class="dashed" d={@dashed}/>
    </svg>
    if dot is some(mark) { <circle cx="{mark.x}%" cy="{mark.y}%" r={mark.radius}/> }
  </g>
}

// The path from one frame or age to another, with the step at the second but not at the first.
fn staircase(levels: [Level], from: Frame, to: Frame, x_of: fn(Frame) -> F64) -> Text {
  start = levels.last_where(it => it.from <= from) else panic("a curve begins at its first level")
  var path = "M{x_of(from)} {start.y}"
  for level in levels {
    if from < level.from <= to { path.add("H{x_of(level.from)}V{level.y}") }
  }

  "{path}H{x_of(to)}"
}

// A path needs no finer places than these.
pub fn hundredths(percent: F64) -> F64 { (percent * 100.0).round() / 100.0 }

// The line through the frame or age that's picked.
pub view Cursor(x: F64) {
  <line class="cursor" x1="{x}%" x2="{x}%" y1="0" y2="100%"/>
}

// For a chart's key.
pub view DashedSample() {
  <svg class="sample" width="20" height="10" aria-hidden="true">
    <path class="dashed" d="M0 5H20"/>
  </svg>
}
