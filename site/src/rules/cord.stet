// One rule serves the bridle, the line and the tail: a cord pulls only while it's taut.
import ./bead { Bead }
import ./vector { Vector }

// `stiffness` is in newtons for each meter of stretch, and `damping` in newtons for each meter a
// second at which the ends part.
pub data Cord { length: F64, stiffness: F64, damping: F64 }

// What a cord does to one of its ends. The other end gets the opposite force.
pub data Pull { tension: F64 = 0.0, force: Vector = Vector {} }

pub spec fn is_taut(cord: Cord, end: Bead, other_end: Bead) -> Bool {
  (other_end.position - end.position).length() > cord.length
}

pub fn Cord.pull(self, end: Bead, other_end: Bead) -> Pull {
  claim if not is_taut(self, end, other_end) { identical(result, Pull {}) }

  // It never pushes, even when its ends are rushing together.
  claim result.tension >= 0.0

  // Whatever tension the formula gives, it pulls with, straight toward the other end.
  spec offset = other_end.position - end.position
  spec parting_speed = (other_end.velocity - end.velocity).dot(offset.direction())
  spec by_formula = @tension(offset.length(), parting_speed)
  claim if by_formula > 0.0 {
    result.tension == by_formula and identical(result.force, offset.direction() * by_formula)
  }

  span = other_end.position - end.position
  along = span.direction()
  tension = @tension(span.length(), (other_end.velocity - end.velocity).dot(along))
  if tension > 0.0 { Pull { tension, force: along * tension } } else { Pull {} }
}

fn Cord.tension(self, distance: F64, parting_speed: F64) -> F64 {
  if distance > @length {
    @stiffness * (distance - @length) + @damping * parting_speed
  } else {
    0.0
  }
}

// A formula that never gave any tension would keep the claims above. This says that a cord of an
// ordinary size does pull, once it's stretched by a millimeter and isn't closing.
pub proof fn a_stretched_cord_pulls(cord: Cord, distance: F64, parting_speed: F64) {
  require 0.0 <= cord.length <= 100.0, 1.0 <= cord.stiffness <= 1e6, 0.0 <= cord.damping <= 1e6
  require cord.length + 0.001 <= distance <= 1000.0, 0.0 <= parting_speed <= 1000.0
  claim cord.tension(distance, parting_speed) > 0.0

  prove 0.0009 <= distance - cord.length <= 1000.0
}
