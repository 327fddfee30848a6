// What the picture shows that an eye wouldn't see: the kite's path, and a tug on its way up the
// line.
import browser
import ../rules/grip { Drag, full_drag }
import ../rules/outing { Outing, most_samples }
import ./camera { Lens, Point }
import ./pen { Pen, paper }

// The pull above the usual, in newtons, at which a length of line glows most.
const brightest_pull = 70.0

// The path is a brush stroke that thins with age. It's red where the kite was stalled.
pub fn path(pen: Pen, lens: Lens, outing: Outing) {
  samples = outing.history
  pen.context.line_cap = :butt
  for i in 1..samples.size {
    freshness = 1.0 - F64(samples.size - i) / F64(most_samples)
    color = if samples[i].is_stalled { "255 110 80" } else { "255 248 230" }
    ends = [lens.project(samples[i - 1].position), lens.project(samples[i].position)]
    width = 0.8 + 0.26 * freshness * freshness * lens.scale_at(samples[i].position)
    pen.stroke(ends, "rgb({color} / {0.9 * freshness.sqrt()})", width)
  }

  pen.context.line_cap = :round
}

// Each length glows by how much harder it's pulled than the line has been of late.
pub fn strain(pen: Pen, lens: Lens, outing: Outing) {
  lately = outing.recent(1)
  if lately.is_empty() or outing.flight.is_down { return }
  at_hand = lately.sum(sample => sample.pull_at_hand) / F64(lately.size)
  at_kite = lately.sum(sample => sample.pull_at_kite) / F64(lately.size)

  lengths = outing.flight.line.in_air
  var from = lens.project(outing.flight.hand.position)
  for i, length in lengths {
    to = lens.project(length.far_end.position)
    usual = at_hand + (at_kite - at_hand) * F64(i) / F64(lengths.size - 1)
    glow = min((length.pull.tension - 1.15 * usual) / brightest_pull, 1.0)
    if glow > 0.0 {
      pen.stroke([from, to], "rgb(255 214 110 / {0.3 * glow})", 16.0 * glow)
      pen.stroke([from, to], "rgb(255 200 60 / {min(2.0 * glow, 1.0)})", 2.0 + 4.0 * glow)
    }

    from = to
  }
}

// A band from where a drag began to where it is, which is thicker when the kite pulls harder.
pub fn drag(pen: Pen, held: Drag, tension: F64) {
  start = Point { x: held.start.0, y: held.start.1 }
  now = Point { x: held.now.0, y: held.now.1 }
  pen.dot(start, full_drag, "rgb(255 248 230 / 0.08)")
  pen.stroke([start, now], "rgb(255 248 230 / 0.6)", 1.0 + min(tension / 30.0, 9.0))
  pen.dot(start, 4.0, paper)
  pen.dot(now, 9.0, paper)
}
