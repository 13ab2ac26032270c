// The frame of a chart with two axes. What's drawn in it is placed by percentages.
import ../rules/axis { Axis }

pub view Chart(
  label: Str,
  across: Axis,
  across_title: Str,
  up: Axis,
  up_title: Str,
  children: view(),
) {
  <div class="chart">
    <svg role="img" aria-label={label}>
      for tick in across.ticks() {
        <line x1="{tick.percent}%" x2="{tick.percent}%" y1="0" y2="100%"/>
        <text class="across" x="{tick.percent}%" y="100%" dy="17">{tick.label}</text>
      }
      for tick in up.ticks() {
        y = 100.0 - tick.percent
        <line x1="0" x2="100%" y1="{y}%" y2="{y}%"/>
        <text class="up" x="-8" y="{y}%" dy="4">{tick.label}</text>
      }
      <text x="50%" y="100%" dy="37">{across_title}</text>
      <svg x="-38" y="50%"><text transform="rotate(-90)">{up_title}</text></svg>
      children()
    </svg>
  </div>
}
