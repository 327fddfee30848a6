// The wind over the field.
import ./bead { tick }
import ./vector { Vector }

pub table Wind | label: Str | speed: F64 {
  still        | "Still"    | 0.0
  light        | "Light"    | 3.8
  steady       | "Steady"   | 5.0
  fresh        | "Fresh"    | 6.8
}

// The wind has its full speed from this height up, and three quarters of it at the ground.
const clear_height = 12.0

// The seconds in which the air makes most of a change to another wind.
const settling_time = 1.5

pub type Air { speed: F64, seconds: F64 = 0.0, pub readonly aloft: Vector }

pub fn Air.new(wind: Wind) -> Air { Air { speed: wind.speed, aloft: gusting(wind.speed, 0.0) } }

pub fn Air.advance(edit self, wind: Wind) {
  @seconds += tick
  @speed += (wind.speed - @speed) * tick / settling_time
  @aloft = gusting(@speed, @seconds)
}

pub fn Air.wind_at(self, place: Vector) -> Vector {
  @aloft * (0.75 + 0.25 * (place.y / clear_height).clamp(0.0, 1.0))
}

// Slow waves that never fall into step stand in for gusts, so the same flight can be flown twice.
fn gusting(speed: F64, seconds: F64) -> Vector {
  gust = 0.07 * (0.53 * seconds).sin() + 0.04 * (1.31 * seconds + 1.0).sin()
  veer = 0.04 * (0.37 * seconds + 2.0).sin() + 0.02 * (0.97 * seconds).sin()
  Vector { x: veer, z: 1.0 } * (speed * (1.0 + gust))
}

test "the wind is weaker near the ground, and dies away gradually" {
  var air = Air(:steady)
  expect air.wind_at(Vector { y: 30.0 }).z.is_near(5.0, 0.6)
  expect air.wind_at(Vector {}) == air.wind_at(Vector { y: 30.0 }) * 0.75
  for _ in 0..300 { air.advance(:still) }
  expect 2.0 < air.aloft.length() < 3.0
  for _ in 0..3000 { air.advance(:still) }
  expect air.aloft.length() < 0.01
}
