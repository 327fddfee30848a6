// The pull at each end of the line over the last few seconds. A tug shows as a peak at the hand,
// and then one at the kite.
import browser
import ../rules/outing { Outing, samples_a_second }
import ./camera { Point }
import ./pen { Pen, indigo, vermilion }

const seconds_shown = 4

// The chart is this many newtons tall, unless a pull needs more.
const least_range = 240.0

pub fn paint(pen: Pen, outing: Outing) {
  for second in 0..=seconds_shown {
    x = 0.5 + (pen.frame.width - 1.0) * F64(second) / F64(seconds_shown)
    pen.stroke([Point { x, y: 0.0 }, Point { x, y: pen.frame.height }], "rgb(35 41 58 / 0.13)", 1.0)
  }

  samples = outing.recent(seconds_shown)
  strongest = samples.map(sample => max(sample.pull_at_hand, sample.pull_at_kite)).max() else 0.0
  range = max(least_range, strongest)
  plot(pen, samples.map(sample => sample.pull_at_kite / range), vermilion)
  plot(pen, samples.map(sample => sample.pull_at_hand / range), indigo)
}

// `heights` are from 0 to 1, and the last is drawn at the right edge.
fn plot(pen: Pen, heights: [F64], color: Str) {
  step = pen.frame.width / F64(seconds_shown * samples_a_second)
  points = List.filled_by(heights.size, i => Point {
    x: pen.frame.width - step * F64(heights.size - 1 - i),
    y: 2.0 + (pen.frame.height - 4.0) * (1.0 - heights[i]),
  })

  pen.stroke(points, color, 2.0)
}
