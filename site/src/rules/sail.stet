// What the air does to the paper. The kite never feels the wind itself, only the air that passes
// it, which is the wind less its own velocity.
import math { pi }
import ./disk { Disk, Load, radius }
import ./trim { Bow, deepest_bow }
import ./vector { Vector }

// In degrees. Past the first angle the flow starts to break away, and at the second it's all gone.
pub const stall_angle = 28.0
const deep_stall_angle = 36.0

// Below this many degrees the paper flaps.
const flapping_angle = 9.5

// How hard the air presses, as a share of its full pressure, at the brink of a stall and beyond it.
const peak_pressure = 1.3
const stalled_pressure = 0.95

const skin_friction = 0.057

// Half of the air's density, times the area of the paper.
const air_grip = 0.6 * pi * radius * radius

// The air presses this far upstream of the middle when it comes edge on, and at the middle when it
// comes face on.
const pressure_lead = 0.51

// Spars and paper that stand out of the disk's plane act as a keel, which is behind the middle.
const keel_point = Vector { y: -0.415 }

// `angle` is between the paper and the passing air, in degrees. It's negative if the air is on the
// kite's back.
pub type Airflow { pub readonly passing: Vector, pub readonly angle: F64 }

pub fn Airflow.new(wind: Vector, disk: Disk) -> Airflow {
  claim identical(result.passing, wind - disk.velocity)
  claim identical(result.angle, angle_to_paper(wind - disk.velocity, disk.back))

  passing = wind - disk.velocity
  Airflow { passing, angle: angle_to_paper(passing, disk.back) }
}

pub fn angle_to_paper(passing: Vector, back: Vector) -> F64 {
  passing.dot(back).atan2(passing.flattened(back).length()).to_degrees()
}

pub fn Airflow.is_stalled(self) -> Bool {
  claim result == (@angle > 28.0 or @angle < -28.0)

  @angle.abs() > stall_angle
}

// The pressure grows with the angle up to the stall, and then falls.
fn pressure_at(angle: F64) -> F64 {
  claim if 0.0 <= angle <= 28.0 { (result - 1.3 * angle / 28.0).abs() <= 1e-9 }
  claim if 28.1 <= angle <= 90.0 { 0.949 <= result <= 1.299 }
  claim if 36.0 <= angle <= 90.0 { result == 0.95 }

  if angle <= stall_angle { return peak_pressure * angle / stall_angle }
  if angle >= deep_stall_angle { return stalled_pressure }
  broken_share = (angle - stall_angle) / (deep_stall_angle - stall_angle)
  peak_pressure + (stalled_pressure - peak_pressure) * broken_share
}

// The air's load on a disk whose spars have this bow.
pub fn Airflow.load_on(self, disk: Disk, bow: Bow) -> Load {
  // This is 0 for flat paper, and 1 for the deepest bow.
  roundness = F64(bow) / F64(deepest_bow)
  speed = @passing.length()
  grip = air_grip * speed
  along_paper = @passing.flattened(disk.back)
  var load = Load { force: along_paper * (skin_friction * grip) }

  // Bowed paper shows the air less of its face.
  pressure = pressure_at(@angle.abs()).copysign(@angle) * (1.0 - 0.15 * roundness)
  lead = pressure_lead * (1.0 - @angle.abs() / 90.0)
  load.add(disk.back * (pressure * grip * speed), along_paper.direction() * -lead)

  // Air from one side pushes on the keel, and gets under that side of a bowed kite.
  sideslip = @passing.dot(disk.right()) * grip
  load.add(disk.right() * (sideslip * (0.246 + 0.18 * roundness)), disk.arm_to(keel_point))
  load.torque += disk.nose * (sideslip * 0.285 * roundness)

  load.torque -= spin_drag(disk, speed, roundness) + @nod_drag(disk) * grip
  load
}

// Flat paper has to fan the air in order to turn, but bowed paper rocks like a round-bottomed boat.
fn spin_drag(disk: Disk, airspeed: F64, roundness: F64) -> Vector {
  tilting = disk.spin.flattened(disk.back)
  wheeling = disk.spin - tilting
  (tilting * 0.095 + wheeling * 0.018) * (air_grip * (airspeed + 1.0) * (1.0 - 0.87 * roundness))
}

// Paper that's pressed tight resists a nod. With the air nearly edge on it flaps, which feeds one.
fn Airflow.nod_drag(self, disk: Disk) -> Vector {
  tightness = ((@angle.abs() - flapping_angle) / 4.0).clamp(-0.35, 1.0)
  disk.right() * (disk.spin.dot(disk.right()) * tightness * 0.3)
}
