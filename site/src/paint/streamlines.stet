// A sketch of the air in the close-up. It follows the paper, or in a stall it breaks into eddies.
import browser
import ../rules/flight { Flight }
import ./camera { Point }
import ./pen { Pen, vermilion }

// `nose` and `heel` are the two ends of the kite's spine in the picture.
pub fn paint(pen: Pen, flight: Flight, nose: Point, heel: Point) {
  dash = 4.0 + 3.0 * flight.airflow().passing.length()
  pen.context.set_line_dash([dash, max(60.0 - dash, 6.0)])
  for row in -3..=6 {
    pen.context.line_dash_offset = 23.0 * F64(row) - 110.0 * flight.seconds()
    gap = (F64(row) - 0.5) * pen.frame.height * 0.13
    drop = drop_at(gap, heel.y - nose.y, flight.is_stalled())
    pen.stroke(streamline(pen, nose, heel.x, gap, drop), "rgb(255 255 255 / 0.8)", 1.5)
  }

  pen.context.set_line_dash(List<F64>())
  if flight.is_stalled() { eddies(pen, nose, heel, flight.seconds()) }
}

// In a stall, only the air on the side that it strikes still follows the paper. That's the upper
// side if the heel is above the nose.
fn drop_at(gap: F64, paper_drop: F64, is_stalled: Bool) -> F64 {
  is_windward = (gap > 0.0) == (paper_drop > 0.0)
  if is_windward or not is_stalled { paper_drop } else { 0.0 }
}

expect drop_at(each(10.0, -10.0), 50.0, false) == 50.0
expect drop_at(10.0, 50.0, true) == 50.0 and drop_at(-10.0, 50.0, true) == 0.0
expect drop_at(10.0, -50.0, true) == 0.0 and drop_at(-10.0, -50.0, true) == -50.0

// A line that starts `gap` below the nose, and is turned down by `drop`, or less if it's far off.
fn streamline(pen: Pen, nose: Point, heel_x: F64, gap: F64, drop: F64) -> List<Point> {
  nearness = (-gap.abs() / pen.frame.height).exp()
  middle = (nose.x + heel_x) / 2.0
  reach = max((heel_x - nose.x) / 2.0, 20.0)
  List.filled_by(31, i => {
    x = pen.frame.width * F64(i) / 30.0
    Point {
      x,
      y: nose.y + gap + drop * nearness * (0.5 + 0.5 * (1.3 * (x - middle) / reach).tanh()),
    }
  })
}

// Each eddy leaves the nose, and grows and fades as it's carried off.
fn eddies(pen: Pen, nose: Point, heel: Point, seconds: F64) {
  for i in 0..4 {
    age = (0.6 * seconds + F64(i) / 4.0).floor_mod(1.0)
    center = Point {
      x: nose.x + 35.0 + age * (heel.x - nose.x + 50.0),
      y: nose.y + age * (heel.y - nose.y) * 0.35,
    }

    spiral = List.filled_by(28, step => {
      angle = 0.4 * F64(step) + 7.0 * seconds
      center + Point { x: angle.cos(), y: angle.sin() } * (F64(step) * (0.2 + 0.5 * age))
    })

    pen.context.global_alpha = min(5.0 * age, 1.5 * (1.0 - age)).clamp(0.0, 1.0)
    pen.stroke(spiral, vermilion, 1.6)
  }

  pen.context.global_alpha = 1.0
}
