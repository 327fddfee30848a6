// Three cords run from the disk to a knot at the end of the line. While all three are taut they
// hold the knot in one place under the paper, and that sets the kite's angle.
import ./bead { Bead, tick }
import ./cord { Cord, Pull, is_taut }
import ./disk { Disk }
import ./trim { Knot }
import ./vector { Vector }

// Sliding the knot toward the tail takes cord from the lower leg, and gives it to the upper ones.
pub table Leg | label: Str | anchor: Vector             | gain: F64 {
  left        | "Left"     | Vector { x: -0.9, y: 1.2 } | 1.0
  right       | "Right"    | Vector { x: 0.9, y: 1.2 }  | 1.0
  lower       | "Lower"    | Vector { y: -1.05 }        | -1.0
}

// Where the knot hangs, as a point on the disk, when it's at the middle mark.
pub const middle_mark = Vector { y: 1.08, z: -1.96 }

// In meters a second. The knot slides and doesn't jump, which would jolt the kite.
const sliding_speed = 0.4

// `slide` is the knot's distance from the middle mark, in meters.
pub type Bridle { pub readonly slide: F64 }

pub fn Bridle.new(knot: Knot) -> Bridle { Bridle { slide: F64(knot) / 100.0 } }

pub fn Bridle.slide_toward(edit self, knot: Knot) {
  most = sliding_speed * tick
  @slide += (F64(knot) / 100.0 - @slide).clamp(-most, most)
}

pub fn Bridle.cord(self, leg: Leg) -> Cord {
  length = (middle_mark - leg.anchor).length() + leg.gain * @slide
  Cord { length, stiffness: 2100.0, damping: 7.0 }
}

// What one leg does to the disk.
pub fn Bridle.pull(self, leg: Leg, disk: Disk, knot: Bead) -> Pull {
  claim identical(result, @cord(leg).pull(disk.bead_at(leg.anchor), knot))
  claim if not is_taut(@cord(leg), disk.bead_at(leg.anchor), knot) { identical(result, Pull {}) }
  claim result.tension >= 0.0

  @cord(leg).pull(disk.bead_at(leg.anchor), knot)
}

// Where the knot hangs, as a point on the disk, when every leg is just taut. It's where two circles
// cross, one about the upper anchors and one about the lower.
pub fn Bridle.taut_knot(self) -> Vector {
  (upper, lower) = (Leg.right.anchor, Leg.lower.anchor)
  upper_square = @cord(:right).length.powi(2) - upper.x.powi(2)
  lower_square = @cord(:lower).length.powi(2)
  gap = upper.y - lower.y
  ahead = (lower_square - upper_square + gap * gap) / (2.0 * gap)
  Vector { y: lower.y + ahead, z: -(lower_square - ahead * ahead).sqrt() }
}
