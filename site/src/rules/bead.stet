import ./vector { Vector }

pub const gravity = Vector { y: -9.8 }

// The flight moves on in ticks of this many seconds. They're short, so that a ripple in the line
// takes several to cross one length.
pub const tick = 1.0 / F64(ticks_a_second)
pub const ticks_a_second = 300

// The share of its speed that something lying in the grass keeps from one tick to the next.
const grass_slide = 0.95

// A moving point. The line and the tail are strings of these.
pub data Bead { position: Vector, velocity: Vector = Vector {} }

// Moves on by one tick, under gravity and `force`. The ground stops it.
pub fn Bead.advance(edit self, force: Vector, mass: F64) {
  claim not (@position.y < 0.0)

  @velocity += (force / mass + gravity) * tick
  @position += @velocity * tick
  if @position.y < 0.0 {
    @position.y = 0.0
    @velocity = Vector { x: @velocity.x, z: @velocity.z } * grass_slide
  }
}

// The push of the air that passes the bead, where `drag` is the push at one meter a second.
pub fn Bead.drag_in(self, wind: Vector, drag: F64) -> Vector {
  passing = wind - @velocity
  passing * (passing.length() * drag)
}

test "a dropped bead falls 4.9 m in a second, and then lies on the ground" {
  var bead = Bead { position: Vector { y: 10.0 } }
  for _ in 0..300 { bead.advance(Vector {}, 2.0) }
  expect bead.position.y.is_near(5.1, 0.02)
  for _ in 0..300 { bead.advance(Vector {}, 2.0) }
  expect bead == Bead { position: Vector {} }
}

test "drag goes by the square of the speed of the passing air" {
  bead = Bead { position: Vector {}, velocity: Vector { z: 2.0 } }
  expect bead.drag_in(Vector { z: 5.0 }, 0.5) == Vector { z: 4.5 }
}
