const breeze = Vector { z: 5.0 }

fn pitched_by(degrees: F64, velocity: Vector = Vector {}) -> Disk {
  Disk { ..Disk.pitched(Vector {}, degrees.to_radians()), velocity }
}

fn lift_at(degrees: F64) -> F64 {
  disk = pitched_by(degrees)
  Airflow(breeze, disk).load_on(disk, 0).force.y
}

type Degrees = Int where -89 <= it <= 89

test "a kite that stands in a level wind meets it at its own pitch" (degrees: Degrees) {
  airflow = Airflow(breeze, pitched_by(F64(degrees)))
  expect airflow.angle.is_near(F64(degrees), 1e-6)
  if degrees.abs() != 28 { expect airflow.is_stalled() == (degrees.abs() > 28) }
}

test "at one pitch and in one wind, sinking stalls the kite and climbing saves it" {
  // Rising or falling at 2 m/s in a wind of 5 m/s tilts the passing air by 21.8 degrees.
  sinking = Airflow(breeze, pitched_by(20.0, velocity: Vector { y: -2.0 }))
  expect sinking.angle.is_near(41.8, 0.1) and sinking.is_stalled()

  climbing = Airflow(breeze, pitched_by(40.0, velocity: Vector { y: 2.0 }))
  expect climbing.angle.is_near(18.2, 0.1) and not climbing.is_stalled()
}

test "a kite that's towed through still air feels just what it would in a wind" (degrees: Degrees) {
  standing = pitched_by(F64(degrees))
  towed = pitched_by(F64(degrees), velocity: breeze * -1.0)
  expect Airflow(Vector {}, towed).load_on(towed, 25)
    == Airflow(breeze, standing).load_on(standing, 25)
}

test "a kite that drifts with the wind feels nothing" {
  disk = pitched_by(60.0, velocity: breeze)
  expect Airflow(breeze, disk).load_on(disk, 50) == Load {}
  expect not Airflow(breeze, disk).is_stalled()
}

type Speed = Int where -12 <= it <= 12

fn vector_of(parts: (Speed, Speed, Speed)) -> Vector {
  Vector { x: F64(parts.0), y: F64(parts.1), z: F64(parts.2) }
}

// A disk that's pitched, and then banked about the wind's usual direction.
fn banked(pitch: Degrees, bank: Degrees, velocity: Vector) -> Disk {
  disk = pitched_by(F64(pitch), velocity: velocity)
  (sine, cosine) = (F64(bank).to_radians().sin(), F64(bank).to_radians().cos())
  Disk {
    ..disk,
    nose: Vector { x: disk.nose.y * sine, y: disk.nose.y * cosine, z: disk.nose.z },
    back: Vector { x: disk.back.y * sine, y: disk.back.y * cosine, z: disk.back.z },
  }
}

test "however the kite is turned or moving, its angle and the air's push match a plain model" (
  wind: (Speed, Speed, Speed),
  velocity: (Speed, Speed, Speed),
  pitch: Degrees,
  bank: Degrees,
  bow: Bow,
) {
  disk = banked(pitch, bank, vector_of(velocity))
  passing = vector_of(wind) - vector_of(velocity)
  angle = passing.direction().dot(disk.back).clamp(-1.0, 1.0).asin().to_degrees()
  airflow = Airflow(vector_of(wind), disk)
  expect airflow.angle.is_near(angle, 1e-5)

  // The share rises to 1.3 at 28 degrees, and falls to 0.95 at 36. The paper has 12.566 m².
  size = angle.abs()
  share = min(1.3 * size / 28.0, max(1.3 - 0.35 * (size - 28.0) / 8.0, 0.95))
  push = share * 0.6 * 12.566371 * passing.dot(passing) * (1.0 - 0.003 * F64(bow))
  load = airflow.load_on(disk, bow)
  expect load.force.dot(disk.back).is_near(push.copysign(angle), 0.01)

  // The air never draws the kite into itself.
  expect load.force.dot(passing) >= 0.0
}

test "lift grows up to the stall, and then drops" {
  // At 14 degrees the paper takes 0.65 of 188.5 N, less a little for tilt and friction.
  expect lift_at(14.0).is_near(116.4, 0.1)
  expect lift_at(-14.0).is_near(-116.4, 0.1)
  expect lift_at(14.0) < lift_at(27.0) < lift_at(28.0)
  expect lift_at(29.0) < lift_at(28.0) and lift_at(36.0) < 0.7 * lift_at(28.0)
}
