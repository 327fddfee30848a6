const hand = Bead { position: Vector { y: 1.0 } }

fn hold(edit line: Line, ticks: Int, by_hand: Bead, lift: Vector) {
  air = Air(:still)
  for _ in 0..ticks { line.advance(by_hand, lift, air) }
}

// Twenty lengths that have come to rest, with their far end pulled by `lift`.
fn settled(lift: Vector) -> Line {
  var line = Line(20, hand.position, lift.direction() * 1.1)
  hold(edit line, 9000, hand, lift)
  line
}

test "the line sags below the straight way to the knot, and its top carries its weight" {
  line = settled(Vector { y: 50.0, z: 40.0 })
  straight = (line.knot().position - hand.position).direction()
  sag = (line.in_air[9].far_end.position - hand.position).flattened(straight)
  expect sag.y < 0.0 and sag.length() > 0.7

  // Twenty lengths weigh 26 N, which leaves 24 N upward at the hand.
  expect line.pull_at_hand().force.y.is_near(24.0, 1.0)
  expect line.pull_at_hand().force.z.is_near(40.0, 1.0)
}

test "a tug runs up the line at about 70 m a second" {
  lift = Vector { y: 100.0 }
  var line = settled(lift)
  lowered = Bead { position: Vector { y: 0.5 } }
  resting = line.in_air[14].pull.tension
  var ticks = 0
  while line.in_air[14].pull.tension < resting + 20.0 and ticks < 300 {
    hold(edit line, 1, lowered, lift)
    ticks += 1
  }

  // Fourteen lengths should take 0.2 s, which is 60 ticks.
  expect 45 <= ticks <= 65
}

test "a length that's half wound in still counts as in the air, and can be let out again" {
  var line = settled(Vector { y: 100.0 })
  for _ in 0..40 { line.wind_in() }
  expect line.in_air.size == 20 and line.first_cord().length.is_near(110.0 / 150.0, 1e-9)
  for _ in 0..40 { line.let_out(hand) }
  expect line.in_air.size == 20 and line.first_cord().length == 1.0
}
