// Spreads out the dots of a strip plot, so that equal values don't hide each other.

// Dots that are within the same slot of the axis, in percent, would touch.
const slot_width = 1.25

// A pile of up to this many on each side has its dots a full step apart. A larger one is squeezed.
const roomy_pile = 4

// Takes each dot's place along the axis, and gives its offset across it, from -1 to 1.
pub fn swarm(percents: [F64]) -> List<F64> {
  var piles = Map<Int, Int>(), steps = List<Int>()
  for percent in percents {
    edit below = piles.get_or_insert((percent / slot_width).to_int_clamped(0, 100), 0)
    steps.push(if below % 2 == 0 { below / 2 } else { -(below + 1) / 2 })
    below += 1
  }

  widest = max(roomy_pile, steps.map(step => step.abs()).max() else 0)
  steps.map(step => F64(step) / F64(widest))
}

expect swarm([10.0, 10.0, 50.0, 10.0]) == [0.0, -0.25, 0.0, 0.25]
expect swarm(List.filled(41, 10.0)).all(offset => offset.abs() <= 1.0)
