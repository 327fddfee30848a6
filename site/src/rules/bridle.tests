const level = Disk.pitched(Vector {}, 0.0)

// The legs that pull when the knot is at this point on the disk.
fn pulling_legs(bridle: Bridle, knot: Vector) -> List<Leg> {
  Leg.all.filter(leg => bridle.pull(leg, level, level.bead_at(knot)).tension > 0.0)
}

test "wherever the knot is slid, all three legs come taut together" (knot: Knot) {
  bridle = Bridle(knot)
  expect pulling_legs(bridle, bridle.taut_knot() + Vector { z: -0.001 }) == [:left, :right, :lower]
  expect pulling_legs(bridle, bridle.taut_knot() + Vector { z: 0.001 }).is_empty()
}

test "a knot that swings to one side slackens the legs on that side" {
  expect pulling_legs(Bridle(0), middle_mark + Vector { y: 0.3, z: 0.1 }) == [:lower]
  expect pulling_legs(Bridle(0), middle_mark + Vector { y: -0.3, z: -0.05 }) == [:left, :right]
  expect pulling_legs(Bridle(0), middle_mark + Vector { x: 0.3, z: 0.05 }) == [:left]
}

test "the knot slides toward the tail at 40 cm a second, and stops at its mark" {
  var bridle = Bridle(0)
  for _ in 0..75 { bridle.slide_toward(20) }
  expect bridle.slide.is_near(0.1, 1e-9)
  for _ in 0..300 { bridle.slide_toward(20) }
  expect bridle.slide.is_near(0.2, 1e-9) and bridle.taut_knot().y < middle_mark.y - 0.3
}

test "what the lower leg gives up as the knot slides, each upper leg gains" (knot: Knot) {
  slide = F64(knot) / 100.0
  expect Bridle(knot).cord(:left).length.is_near(2.1601 + slide, 1e-4)
  expect Bridle(knot).cord(:right).length.is_near(2.1601 + slide, 1e-4)
  expect Bridle(knot).cord(:lower).length.is_near(2.8946 - slide, 1e-4)
}
