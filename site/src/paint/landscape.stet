// A late afternoon, in the flat colors of a woodblock print.
import browser
import math { pi }
import ../rules/air { Air }
import ../rules/vector { Vector }
import ./camera { Lens, Point, forward, rightward }
import ./pen { Pen, scatter }

// The tufts of grass are thickest near the camera.
const tufts = List.filled_by(600, i => {
  rightward * (90.0 * scatter(i, 1) - 40.0) + forward * (60.0 * scatter(i, 2).powi(2) - 21.0)
})

// A tuft passes the flyer for this many meters, and then takes root as far ahead.
const tuft_journey = 12.0

pub fn paint(pen: Pen, lens: Lens, air: Air) {
  pen.wash(0.0, lens.horizon + 1.0, ["#1f4f82", "#3778a6", "#6aa6bf", "#b4d0c8", "#f8dcab"])
  sun(pen, lens)
  for i in 0..7 { cloud(pen, lens, i, air.traveled + lens.gone()) }
  ridge(pen, lens, 0.115, 1, "#8fa9b6")
  ridge(pen, lens, 0.07, 2, "#6b9099")
  ridge(pen, lens, 0.032, 3, "#56806f")
  pen.wash(lens.horizon, lens.frame.height, ["#c9c36c", "#93a84f", "#5d8543"])
  for i in 0..9 { pine(pen, lens, i) }
  grass(pen, lens, air)
  specks(pen, lens, air)
}

fn sun(pen: Pen, lens: Lens) {
  center = Point { x: lens.frame.width * 0.17, y: lens.horizon * 0.8 }
  size = lens.horizon * 0.055
  for ring in 1..=3 {
    pen.dot(center, size * (1.0 + 0.55 * F64(ring)), "rgb(255 240 200 / 0.13)")
  }

  pen.dot(center, size, "#fff4d6")
}

// A cloud is a row of domes on one flat base. The higher ones are nearer, and drift faster.
fn cloud(pen: Pen, lens: Lens, index: Int, traveled: F64) {
  height = (F64(index) + scatter(index, 1)) / 7.0
  length = lens.horizon * (0.16 + 0.12 * scatter(index, 2) + 0.14 * height)
  place = (F64(index) * 0.382 + traveled * (0.0003 + 0.0008 * height)).floor_mod(1.0)
  middle = place * (lens.frame.width + 2.0 * length) - length
  base = lens.horizon * (0.82 - 0.56 * height)

  pen.context.begin_path()
  pen.context.ellipse(middle, base, length * 0.85, length * 0.035, 0, pi, 0)
  for dome in -2..=2 {
    size = length * (0.17 - 0.035 * F64(dome.abs())) * (0.75 + 0.5 * scatter(index, dome + 5))
    x = middle + length * 0.19 * F64(dome)
    pen.context.move_to(x - 1.3 * size, base)
    pen.context.ellipse(x, base, 1.3 * size, size, 0, pi, 0)
  }

  pen.context.fill_style = "rgb(255 244 226 / {0.6 - 0.46 * height})"
  pen.context.fill()
}

// A line of hills, whose tallest reaches `height` as a share of the sky. A higher seed is nearer,
// and drifts by faster.
fn ridge(pen: Pen, lens: Lens, height: F64, seed: Int, color: Str) {
  drift = 0.0008 * F64(seed) * lens.gone()
  var outline: List<Point> = [Point { x: 0.0, y: lens.horizon + 1.0 }]
  for i in 0..=90 {
    x = lens.frame.width * F64(i) / 90.0
    along = (x / lens.horizon - drift) * (2.0 + F64(seed)) + 5.0 * F64(seed)
    swell = 0.6 + 0.27 * along.sin() + 0.13 * (2.3 * along).sin() + 0.04 * (6.1 * along).sin()
    outline.push(Point { x, y: lens.horizon * (1.0 - height * swell) })
  }

  outline.push(Point { x: lens.frame.width, y: lens.horizon + 1.0 })
  pen.fill(outline, color)
}

// The pines stand in two groves at the far edge of the field. They drift out at one side, and come
// in at the other.
fn pine(pen: Pen, lens: Lens, index: Int) {
  grove = if index < 3 { 0.03 } else { 0.8 }
  start = lens.frame.width * (grove + 0.03 * F64(index % 6) + 0.02 * scatter(index, 1))
  margin = 0.04 * lens.horizon
  place =
    (start + margin + 0.005 * lens.horizon * lens.gone()).floor_mod(lens.frame.width + 2.0 * margin)
  foot = Point { x: place - margin, y: lens.horizon + 3.0 }
  height = lens.horizon * (0.035 + 0.035 * scatter(index, 2))
  pen.stroke([foot, foot - Point { x: 0.0, y: height * 0.8 }], "#3c4a3c", height * 0.07)
  for tier in 0..3 {
    offset = Point { x: 0.3 * scatter(index, 3 + tier) - 0.15, y: -0.48 - 0.21 * F64(tier) }
    pen.oval(foot + offset * height, height * (0.4 - 0.1 * F64(tier)), height * 0.11, "#35604f")
  }
}

// Where a tuft is, and its share of its full size. It grows and shrinks, so that it isn't seen to
// jump.
fn tuft(index: Int, gone: F64) -> (Vector, F64) {
  journeys = scatter(index, 3) + gone / tuft_journey
  share = journeys - journeys.floor()
  root = tufts[index] - Vector { z: tuft_journey * journeys.floor() }
  (root, min(12.0 * min(share, 1.0 - share), 1.0))
}

// The tufts lean with the wind, and stand straight when it's still.
fn grass(pen: Pen, lens: Lens, air: Air) {
  pen.context.begin_path()
  for i in 0..tufts.size {
    (root, size) = tuft(i, lens.gone())
    if not lens.shows(root) { continue }
    wave = 1.0 + 0.5 * (0.5 * (root.z - air.traveled)).sin()
    top = air.wind_at(root) * (0.04 * wave) + Vector { y: 0.24 }
    from = lens.project(root)
    for blade in [-1.0, 0.0, 1.0] {
      tip = top + rightward * (0.09 * blade) - Vector { y: 0.06 * blade.abs() }
      to = lens.project(root + tip * size)
      pen.context.move_to(from.x + blade, from.y)
      pen.context.quadratic_curve_to(from.x + blade, (from.y + to.y) / 2.0, to.x, to.y)
    }
  }

  pen.context.stroke_style = "rgb(52 94 52 / 0.5)"
  pen.context.line_width = 1.0
  pen.context.stroke()
}

// Specks ride the wind, each with a streak as long as its speed. In still air they hang.
fn specks(pen: Pen, lens: Lens, air: Air) {
  for i in 0..45 {
    journey = (scatter(i, 1) + (air.traveled + lens.gone()) / 60.0).floor_mod(1.0)
    place = Vector {
      x: 44.0 * scatter(i, 2) - 32.0,
      y: 4.0 + 34.0 * scatter(i, 3) + 0.6 * (18.0 * journey + F64(i)).sin(),
      z: 60.0 * journey - 15.0 - lens.gone(),
    }

    if not lens.shows(place) { continue }

    // Each fades in and out, so that none is seen to start its journey again.
    opacity = (pi * journey).sin()
    streak = [lens.project(place - air.wind_at(place) * 0.22), lens.project(place)]
    pen.stroke(streak, "rgb(255 250 235 / {0.22 * opacity})", 1.0)
    pen.dot(streak[1], 1.3, "rgb(255 250 235 / {0.7 * opacity})")
  }
}

test "tufts stay rooted as the flyer passes, and are as thick a hundred kilometers on" {
  gone = each(0.0, 7.0, 500.0, 100000.0)
  var rooted = 0, near = 0
  for i in 0..tufts.size {
    (root, _) = tuft(i, gone)
    if tuft(i, gone + 0.5).0 == root { rooted += 1 }
    if (root - Vector { z: -gone }).length() < 15.0 { near += 1 }
  }

  expect rooted > 550 and 60 < near < 120
}
