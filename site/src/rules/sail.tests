const breeze = Vector { z: 5.0 }

fn pitched_by(degrees: F64, velocity: Vector = Vector {}) -> Disk {
  Disk { ..Disk.pitched(Vector {}, degrees.to_radians()), velocity }
}

fn lift_at(degrees: F64) -> F64 {
  disk = pitched_by(degrees)
  Airflow(breeze, disk).load_on(disk, 0.0).force.y
}

type Degrees = Int where -89 <= it <= 89

test "a kite that stands in a level wind meets it at its own pitch" (degrees: Degrees) {
  airflow = Airflow(breeze, pitched_by(F64(degrees)))
  expect airflow.angle.is_near(F64(degrees), 1e-6)
  if degrees.abs() != 28 { expect airflow.is_stalled() == (degrees.abs() > 28) }
}

test "at one pitch and in one wind, sinking stalls the kite and climbing saves it" {
  // Rising or falling at 2 m/s in a wind of 5 m/s tilts the passing air by 21.8 degrees.
  sinking = Airflow(breeze, pitched_by(20.0, velocity: Vector { y: -2.0 }))
  expect sinking.angle.is_near(41.8, 0.1) and sinking.is_stalled()

  climbing = Airflow(breeze, pitched_by(40.0, velocity: Vector { y: 2.0 }))
  expect climbing.angle.is_near(18.2, 0.1) and not climbing.is_stalled()
}

test "a kite that's towed through still air feels just what it would in a wind" (degrees: Degrees) {
  standing = pitched_by(F64(degrees))
  towed = pitched_by(F64(degrees), velocity: breeze * -1.0)
  expect Airflow(Vector {}, towed).load_on(towed, 0.5)
    == Airflow(breeze, standing).load_on(standing, 0.5)
}

test "a kite that drifts with the wind feels nothing" {
  disk = pitched_by(60.0, velocity: breeze)
  expect Airflow(breeze, disk).load_on(disk, 1.0) == Load {}
  expect not Airflow(breeze, disk).is_stalled()
}

test "lift grows up to the stall, and then drops" {
  // At 14 degrees the paper takes 0.65 of 188.5 N, less a little for tilt and friction.
  expect lift_at(14.0).is_near(116.4, 0.1)
  expect lift_at(-14.0).is_near(-116.4, 0.1)
  expect lift_at(14.0) < lift_at(27.0) < lift_at(28.0)
  expect lift_at(29.0) < lift_at(28.0) and lift_at(36.0) < 0.7 * lift_at(28.0)
}
