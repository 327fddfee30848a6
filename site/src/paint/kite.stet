// The disk: a painted sun on paper, with the bamboo showing through. The field and the close-up
// both draw it, each with its own `project`, which takes a point on the disk to the canvas.
import browser
import math { pi, tau }
import ../rules/disk { radius }
import ../rules/trim { Bow }
import ../rules/vector { Vector }
import ./camera { Point }
import ./pen { Pen, bamboo, gold, indigo, ink, paper, vermilion }

// A patch of color. Its outline is on a flat disk whose radius is one.
data Patch { color: Text, outline: List<Vector> }

const patches = painted_sun()
const rim = circle(1.0)
const spars = List.filled_by(4, i => spar(pi * F64(i) / 4.0))

// The angle is clockwise from the nose.
fn polar(distance: F64, angle: F64) -> Vector {
  Vector { x: angle.sin(), y: angle.cos() } * distance
}

fn circle(size: F64) -> List<Vector> { List.filled_by(41, i => polar(size, tau * F64(i) / 40.0)) }

fn spar(angle: F64) -> List<Vector> { List.filled_by(9, i => polar(F64(i) / 4.0 - 1.0, angle)) }

fn ray(angle: F64, half_width: F64, reach: F64) -> List<Vector> {
  [polar(0.4, angle - half_width), polar(reach, angle), polar(0.4, angle + half_width)]
}

fn painted_sun() -> List<Patch> {
  var painted: List<Patch> = [
    Patch { color: vermilion, outline: circle(1.0) },
    Patch { color: paper, outline: circle(0.85) },
  ]

  for i in 0..12 {
    angle = tau * F64(i) / 12.0
    painted.push(Patch { color: gold, outline: ray(angle + tau / 24.0, 0.2, 0.68) })
    painted.push(Patch { color: indigo, outline: ray(angle, 0.19, 0.82) })
  }

  painted.push(Patch { color: paper, outline: circle(0.43) })
  painted.push(Patch { color: vermilion, outline: circle(0.36) })

  // A gold notch in the border shows where the nose is.
  notch: List<Vector> = [polar(0.84, -0.2), polar(1.0, 0.0), polar(0.84, 0.2)]
  painted.push(Patch { color: gold, outline: notch })
  painted
}

// Where a point of the flat pattern is, once the sides are drawn back.
fn bowed(point: Vector, bow: Bow) -> Vector {
  meters = F64(bow) / 100.0
  point * radius + Vector { z: meters * point.x * point.x }
}

pub fn bowed_rim(bow: Bow) -> List<Vector> { rim.map(point => bowed(point, bow)) }

// `scale` is the pixels to a meter.
pub fn paint(pen: Pen, bow: Bow, scale: F64, shows_back: Bool, project: fn(Vector) -> Point) {
  for patch in patches {
    pen.fill(patch.outline.map(point => project(bowed(point, bow))), patch.color)
  }

  outline = bowed_rim(bow).map(point => project(point))
  if shows_back { pen.fill(outline, "rgb(251 241 220 / 0.55)") }

  spar_color = if shows_back { bamboo } else { "rgb(90 55 20 / 0.3)" }
  for points in spars {
    pen.stroke(points.map(point => project(bowed(point, bow))), spar_color, max(0.05 * scale, 0.8))
  }

  pen.stroke(outline, ink, max(0.05 * scale, 1.0))
}
