// The flyer's hand. It's on a springy arm, so the line can pull it back.
import ./bead { Bead, tick }
import ./vector { Vector }

pub const resting_place = Vector { y: 1.5 }

// How far the hand goes for a full pull, which includes a step back, and for a full step aside.
const full_pull = Vector { y: -0.45, z: -2.3 }
const full_step = Vector { x: 2.2 }

const arm_stiffness = 360.0
const arm_damping = 36.0

// What the flyer means to do. `pull` is 1 for a full pull and negative for giving slack, and `step`
// is 1 for a full step to the right.
pub type Reach { pub readonly pull: F64 = 0.0, pub readonly step: F64 = 0.0 }

pub fn Reach.new(pull: F64 = 0.0, step: F64 = 0.0) -> Reach {
  claim if -0.6 <= pull <= 1.0 { result.pull == pull }
  claim if -1.0 <= step <= 1.0 { result.step == step }

  Reach { pull: pull.clamp(-0.6, 1.0), step: step.clamp(-1.0, 1.0) }
}

// Returns the hand one tick later, drawn between where it's meant to be and the pull of the line.
// The flyer's `footing` carries it along.
pub fn moved(hand: Bead, footing: Bead, reach: Reach, from_line: Vector) -> Bead {
  aim = footing.position + resting_place + full_pull * reach.pull + full_step * reach.step
  velocity = footing.velocity + ((aim - hand.position) * arm_stiffness + from_line) / arm_damping
  Bead { position: hand.position + velocity * tick, velocity }
}

const standing = Bead { position: Vector {} }

// From rest, and with no pull from the line, the hand sets off the way that it's asked to.
pub proof fn the_hand_obeys(reach: Reach) {
  require -0.6 <= reach.pull <= 1.0, -1.0 <= reach.step <= 1.0

  spec velocity = moved(Bead { position: resting_place }, standing, reach, Vector {}).velocity
  claim if reach.step >= 0.01 { velocity.x > 0.0 }
  claim if reach.step <= -0.01 { velocity.x < 0.0 }
  claim if reach.pull >= 0.01 { velocity.z < 0.0 }
  claim if reach.pull <= -0.01 { velocity.z > 0.0 }
}

test "the hand ends up to the right, to the left, or out toward the kite, as it's asked" {
  (reach, place) = each(
    (Reach(step: 3.0), Vector { x: 2.2, y: 1.5 }),
    (Reach(step: -3.0), Vector { x: -2.2, y: 1.5 }),
    (Reach(pull: -3.0), Vector { y: 1.77, z: 1.38 }),
  )
  var hand = Bead { position: resting_place }
  for _ in 0..600 { hand = moved(hand, standing, reach, Vector {}) }
  expect (hand.position - place).length() < 1e-6
}

test "the hand goes no further than a full pull, and gives way to the line" {
  var hand = Bead { position: resting_place }
  for _ in 0..600 {
    hand = moved(hand, standing, Reach(pull: 5.0), Vector { z: 180.0 })
  }

  expect (hand.position - Vector { y: 1.05, z: -1.8 }).length() < 1e-6
}
