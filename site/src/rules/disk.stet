// The kite as a solid body: where it is, which way it faces, and how forces move it.
import ./bead { Bead, tick }
import ./vector { Vector }

pub const radius = 2.0

// The mass includes the air that the paper carries along, so it's more than the weight suggests.
const mass = 7.35
const inertia = 7.2
const weight = Vector { y: -19.4 }

// The weight hangs behind the middle, which brings the nose back up after a swoop.
const balance_point = Vector { y: -0.495 }

// `nose` and `back` have a length of one and are at right angles. The back is the side that faces
// away from the flyer. A point *on the disk* is measured from its middle, with x to its right, y to
// its nose and z out of its back.
pub data Disk {
  position: Vector,
  velocity: Vector = Vector {},
  nose: Vector,
  back: Vector,
  spin: Vector = Vector {},
}

// All the forces on the disk, and their torque about its middle.
pub data Load { force: Vector = Vector {}, torque: Vector = Vector {} }

// Adds a force that acts at `arm` from the disk's middle.
pub fn Load.add(edit self, force: Vector, arm: Vector) {
  @force += force
  @torque += arm.cross(force)
}

// A disk that faces upwind, with its nose raised by `pitch` radians from level.
pub fn Disk.pitched(position: Vector, pitch: F64) -> Disk {
  Disk {
    position,
    nose: Vector { y: pitch.sin(), z: -pitch.cos() },
    back: Vector { y: pitch.cos(), z: pitch.sin() },
  }
}

pub fn Disk.right(self) -> Vector { @nose.cross(@back) }

// The way from the middle to a point on the disk, in the field's directions.
pub fn Disk.arm_to(self, point: Vector) -> Vector {
  @right() * point.x + @nose * point.y + @back * point.z
}

// The reverse of `arm_to`.
pub fn Disk.point_at(self, arm: Vector) -> Vector {
  Vector { x: arm.dot(@right()), y: arm.dot(@nose), z: arm.dot(@back) }
}

pub fn Disk.bead_at(self, point: Vector) -> Bead {
  arm = @arm_to(point)
  Bead { position: @position + arm, velocity: @velocity + @spin.cross(arm) }
}

// Moves on by one tick, under its own weight and the `outside` load.
pub fn Disk.advance(edit self, outside: Load) {
  var load = outside
  load.add(weight, @arm_to(balance_point))
  @velocity += load.force * (tick / mass)
  @spin += load.torque * (tick / inertia)
  @position += @velocity * tick
  @back = (@back + @spin.cross(@back) * tick).direction()
  @nose = (@nose + @spin.cross(@nose) * tick).flattened(@back).direction()
}

// Jerks the point at `arm` straight down, just hard enough to stop it if it's rising.
pub fn Disk.stop_rising(edit self, arm: Vector) {
  lever = arm.cross(Vector { y: 1.0 })
  rise = max(@velocity.y + @spin.dot(lever), 0.0)
  impulse = rise / (1.0 / mass + lever.dot(lever) / inertia)
  @velocity.y -= impulse / mass
  @spin -= lever * (impulse / inertia)
}

test "a pull on the nose turns the disk, which keeps its shape" {
  var disk = Disk.pitched(Vector {}, 0.0)
  for _ in 0..100 {
    var load = Load {}
    load.add(disk.right() * 20.0, disk.arm_to(Vector { y: radius }))
    disk.advance(load)
  }

  expect disk.nose.x > 0.2 and disk.velocity.x > 0.0 and disk.velocity.y < 0.0
  expect disk.nose.dot(disk.back).abs() < 1e-12 and disk.right().length().is_near(1.0, 1e-12)

  point = Vector { x: 1.0, y: 2.0, z: 3.0 }
  expect (disk.point_at(disk.arm_to(point)) - point).length() < 1e-12
}

test "a point on a spinning disk moves with it" {
  // The nose is 2 m upwind of the middle, and 3 radians a second raise it at 6 m a second.
  disk = Disk {
    ..Disk.pitched(Vector { y: 9.0 }, 0.0),
    velocity: Vector { x: 1.0 },
    spin: Vector { x: 3.0 },
  }

  expect disk.bead_at(Vector { y: 2.0 })
    == Bead { position: Vector { y: 9.0, z: -2.0 }, velocity: Vector { x: 1.0, y: 6.0 } }
}

test "a lift at the nose raises the disk by its mass, and turns it by its inertia" {
  var disk = Disk.pitched(Vector {}, 0.0), load = Load {}
  load.add(Vector { y: 30.0 }, Vector { z: -2.0 })
  disk.advance(load)

  // Its weight of 19.4 N hangs 0.495 m behind the middle, which raises the nose too.
  expect (disk.velocity / tick - Vector { y: (30.0 - 19.4) / 7.35 }).length() < 1e-9
  expect (disk.spin / tick - Vector { x: (60.0 + 19.4 * 0.495) / 7.2 }).length() < 1e-9
}

test "a point that's stopped from rising leaves the rest to swing on, and a falling one is let be" {
  rising = Disk { ..Disk.pitched(Vector {}, 0.5), velocity: Vector { x: 2.0, y: 5.0 } }
  var disk = copy rising
  tail = Vector { y: -radius }
  disk.stop_rising(disk.arm_to(tail))
  expect disk.bead_at(tail).velocity.y.abs() < 1e-12
  expect disk.velocity.x == 2.0 and 0.0 < disk.velocity.y < 5.0

  falling = Disk { ..rising, velocity: Vector { y: -5.0 } }
  disk = copy falling
  disk.stop_rising(disk.arm_to(tail))
  expect disk == falling
}
