// What the picture shows that an eye wouldn't see: the kite's path, and a tug on its way up the
// line.
import browser
import ../rules/grip { Drag, full_drag }
import ../rules/outing { Outing, most_samples }
import ./camera { Lens, Point }
import ./pen { Pen, paper }

// The pull above the usual, in newtons, at which a length of line glows most.
const brightest_pull = 70.0

// The path is a brush stroke that thins with age. It's red where the kite was stalled.
pub fn path(pen: Pen, lens: Lens, outing: Outing) {
  samples = outing.history
  points = samples.map(sample => lens.project(sample.position))
  widths = List.filled_by(samples.size, i => {
    freshness = 1.0 - F64(samples.size - i) / F64(most_samples)
    0.3 * freshness * lens.scale_at(samples[i].position)
  })

  stalled_widths =
    List.filled_by(samples.size, i => if samples[i].is_stalled { widths[i] } else { 0.0 })
  pen.fill(brush_outline(points, widths), "rgb(255 248 230 / 0.75)")
  pen.fill(brush_outline(points, stalled_widths), "rgb(240 80 50 / 0.9)")
}

// Up one side of a stroke and back down the other. One shape has no seams, as many short lines
// would.
fn brush_outline(points: [Point], widths: [F64]) -> List<Point> {
  var one_side = List<Point>(), other_side = List<Point>()
  for i, point in points {
    along = points[min(i + 1, points.size - 1)] - points[max(i - 1, 0)]
    across =
      Point { x: -along.y, y: along.x } * (0.5 * widths[i] / max(along.x.hypot(along.y), 1e-6))
    one_side.push(point + across)
    other_side.push(point - across)
  }

  one_side + other_side.reversed()
}

// Each length glows by how much harder it's pulled than the line has been of late.
pub fn strain(pen: Pen, lens: Lens, outing: Outing) {
  lately = outing.recent(1)
  if lately.is_empty() or outing.flight.status == :down { return }
  at_hand = lately.sum(sample => sample.pull_at_hand) / F64(lately.size)
  at_kite = lately.sum(sample => sample.pull_at_kite) / F64(lately.size)

  lengths = outing.flight.line.in_air
  var from = lens.project(outing.flight.hand.position)
  for i, length in lengths {
    to = lens.project(length.far_end.position)
    usual = at_hand + (at_kite - at_hand) * F64(i) / F64(lengths.size - 1)
    glow = min((length.pull.tension - 1.15 * usual) / brightest_pull, 1.0)
    if glow > 0.0 {
      pen.stroke([from, to], "rgb(255 214 110 / {0.3 * glow})", 16.0 * glow)
      pen.stroke([from, to], "rgb(255 200 60 / {min(2.0 * glow, 1.0)})", 2.0 + 4.0 * glow)
    }

    from = to
  }
}

// A band from where a drag began to where it is, which is thicker when the kite pulls harder.
pub fn drag(pen: Pen, held: Drag, tension: F64) {
  start = Point { x: held.start.0, y: held.start.1 }
  now = Point { x: held.now.0, y: held.now.1 }
  pen.dot(start, full_drag, "rgb(255 248 230 / 0.08)")
  pen.stroke([start, now], "rgb(255 248 230 / 0.6)", 1.0 + min(tension / 30.0, 9.0))
  pen.dot(start, 4.0, paper)
  pen.dot(now, 9.0, paper)
}

test "a brush stroke is as wide as it's told, on both sides of its path" {
  outline = brush_outline([Point { x: 0.0, y: 5.0 }, Point { x: 8.0, y: 5.0 }], [0.0, 4.0])
  expect outline.map(point => (point.x, point.y))
    == [(0.0, 5.0), (8.0, 7.0), (8.0, 3.0), (0.0, 5.0)]
}
