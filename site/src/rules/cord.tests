const twine = Cord { length: 2.0, stiffness: 100.0, damping: 10.0 }
const origin = Bead { position: Vector {} }

fn above(height: F64, speed: F64 = 0.0) -> Bead {
  Bead { position: Vector { y: height }, velocity: Vector { y: speed } }
}

test "a stretched cord pulls its end toward the other" {
  expect twine.pull(origin, above(2.5)) == Pull { tension: 50.0, force: Vector { y: 50.0 } }
  expect twine.pull(above(2.5), origin) == Pull { tension: 50.0, force: Vector { y: -50.0 } }
  expect twine.pull(origin, above(2.5, speed: 1.0)).tension == 60.0
}

test "a slack cord does nothing, however fast its ends part" {
  expect twine.pull(origin, above(each(0.0, 1.9, 2.0), speed: 50.0)) == Pull {}
}

test "a cord whose ends rush together doesn't push them apart" {
  expect twine.pull(origin, above(2.5, speed: -50.0)) == Pull {}
}

type Tenths = Int where -40 <= it <= 40

fn in_tenths(parts: (Tenths, Tenths, Tenths)) -> Vector {
  Vector { x: F64(parts.0), y: F64(parts.1), z: F64(parts.2) } / 10.0
}

test "the force is the tension, straight along the cord" (
  place: (Tenths, Tenths, Tenths),
  velocity: (Tenths, Tenths, Tenths),
) {
  other_end = Bead { position: in_tenths(place), velocity: in_tenths(velocity) }
  pull = twine.pull(origin, other_end)
  expect pull.force.cross(other_end.position).length() < 1e-9
  expect pull.force.dot(other_end.position) >= 0.0
  expect pull.force.length().is_near(pull.tension, 1e-9)
}
