// Flights that test the reel are in reel.tests, and gusts in air.tests. A kite that a friend holds
// is in status.tests, and one that has come down is in grass.tests.
import ./helpers { Tenths, calm, fly, reach_of, settled }
import ./trim { Preset }

test "the kite climbs from its launch, and hangs on three taut legs without stalling" {
  expect Flight(Setup {}).disk.position.y < 16.0
  flight = settled(Setup {})
  expect 21.0 < flight.disk.position.y < 24.0 and flight.disk.position.x.abs() < 1.5
  expect Leg.all.all(leg => flight.pull_of(leg).tension > 0.0)
  expect 8.0 < flight.airflow().angle < 16.0
}

test "in still air the kite comes down and lies flat, but reeling in holds it up" {
  still = Setup { wind: :still, lengths: 40 }
  var idle = Flight(still), reeled = Flight(still)
  fly(edit idle, 8.0, still)
  fly(edit reeled, 8.0, Setup { ..still, lengths: 10 })
  expect reeled.disk.position.y > idle.disk.position.y + 3.0

  fly(edit idle, 30.0, still)
  expect idle.status == :down and idle.disk.position.y.abs() < 0.1 and idle.disk.back.y.abs() > 0.99
}

// The hand and the legs reach the kite only through the line, and late.

// The seconds until a full pull has changed the pull at the kite by more than `newtons`, compared
// with a flight that's left alone.
fn tug_delay(lengths: Lengths, newtons: F64) -> F64 {
  setup = Setup { lengths }
  var alone = settled(setup), tugged = settled(setup)
  start = alone.seconds()
  while (tugged.line.pull_at_kite().tension - alone.line.pull_at_kite().tension).abs() <= newtons {
    alone.advance(setup, Reach())
    tugged.advance(setup, Reach(pull: 1.0))
  }

  alone.seconds() - start
}

test "a tug arrives late, and twice as late on twice the line" {
  expect tug_delay(20, 20.0).is_near(0.28, 0.04)
  expect tug_delay(40, 20.0).is_near(0.57, 0.06)
}

test "nothing of a tug skips a length" (lengths: Lengths) {
  expect tug_delay(lengths, 0.0) > F64(lengths - 1) * tick
}

test "a run reaches the kite as late as a tug does, and never changes the wind" {
  (lengths, delay) = each((20, 0.28), (40, 0.57))
  setup = Setup { lengths }
  var standing = settled(setup), running = settled(setup), is_felt = false
  running.choose_pace(:run)
  for ticks in 1..=600 {
    standing.advance(setup, Reach())
    running.advance(setup, Reach())
    expect running.air == standing.air
    if ticks < lengths { expect running.disk == standing.disk }
    extra = running.line.pull_at_kite().tension - standing.line.pull_at_kite().tension
    if F64(ticks) * tick < delay { expect extra.abs() < 2.0 }
    if extra > 20.0 { is_felt = true }
  }

  expect is_felt
}

test "on the move, the hand keeps its reach and the reel keeps its pace" {
  short = Setup { wind: :light, lengths: 16 }
  var flight = Flight(short)
  flight.choose_pace(:run)
  fly(edit flight, 12.0, short, Reach(pull: 1.0, step: 1.0))
  give = flight.line.pull_at_hand().force / 360.0
  reached = flight.hand.position - flight.runner.footing().position - give
  expect (reached - Vector { x: 2.2, y: 1.05, z: -2.3 }).length() < 0.05

  fly(edit flight, 1.5, Setup { ..short, lengths: 15 }, Reach(pull: 1.0, step: 1.0))
  expect flight.line.in_air.size == 15
}

// Each cord pulls only while it's taut.

test "letting go after a pull slackens a leg of the bridle" {
  var flight = settled(Setup {})
  fly(edit flight, 1.0, Setup {}, Reach(pull: 1.0))
  var has_gone_slack = false
  for _ in 0..600 {
    flight.advance(Setup {}, Reach(pull: -0.6))
    if Leg.all.any(leg => flight.pull_of(leg).tension == 0.0) { has_gone_slack = true }
  }

  expect has_gone_slack
}

// A kite with no tail that's at rest in still air, with the knot at this point on the disk.
fn becalmed(knot: Vector) -> Flight {
  var flight = Flight(calm)
  flight.disk.position = flight.line.knot().position - flight.disk.arm_to(knot)
  flight
}

// The force in one tick that moved the kite, less its weight.
fn force_on_kite(knot: Vector) -> Vector {
  var flight = becalmed(knot)
  flight.advance(calm, Reach())
  flight.disk.velocity * (7.35 / tick) + Vector { y: 19.4 }
}

// The force in one tick that moved the line's end, beyond what moves it with no kite there.
fn force_on_line(knot: Vector) -> Vector {
  var flight = becalmed(knot)
  var bare = copy flight.line
  bare.advance(flight.hand, Vector {}, flight.air)
  flight.advance(calm, Reach())
  (flight.line.knot().velocity - bare.knot().velocity) * (0.133 / tick)
}

test "the kite and the line feel each cord by its stretch, and feel nothing of a slack one" (
  across: Tenths,
  along: Tenths,
  outward: Tenths,
) {
  mark = Vector { y: 1.08, z: -1.96 }
  knot = mark + Vector { x: F64(across), y: F64(along), z: F64(outward) } / 20.0
  var expected = Vector {}
  for anchor in [Vector { x: -0.9, y: 1.2 }, Vector { x: 0.9, y: 1.2 }, Vector { y: -1.05 }] {
    stretch = (knot - anchor).length() - (mark - anchor).length()
    expected += (knot - anchor).direction() * (2100.0 * max(stretch, 0.0))
  }

  in_field = becalmed(knot).disk.arm_to(expected)
  expect (force_on_kite(knot) - in_field).length() < 1e-6
  expect (force_on_line(knot) + in_field).length() < 1e-6
}

test "a kite whose cords are all slack falls freely, and one that's held doesn't" {
  expect force_on_kite(Vector { y: 0.5, z: -1.0 }).length() < 1e-9
  expect force_on_line(Vector { y: 0.5, z: -1.0 }) == Vector {}
  expect force_on_kite(Vector { y: 1.08, z: -2.0 }).length() > 150.0
}

// Rough handling doesn't make the numbers blow up.

// The meters that a badly stretched line could reach. It's so springy that a search of the roughest
// flights with gusts found a tail 143 m away.
const usual_stretch = 120.0
const gust_stretch = 160.0

// Nothing in the flight is further from the flyer than this, or is moving wildly.
fn is_sound(flight: Flight, furthest: F64 = usual_stretch) -> Bool {
  beads = flight.line.in_air.map(length => length.far_end) + flight.tail.ribbons
  flyer = flight.runner.footing().position
  beads.all(bead => (bead.position - flyer).length() < furthest and bead.velocity.length() < 150.0)
    and flight.disk.position.y > -0.5
    and flight.disk.spin.length() < 30.0
}

table Roughness | seconds_a_move: F64 | changes_pace: Bool | has_gusts: Bool | furthest: F64 {
  standing      | 0.7                 | false              | false           | usual_stretch
  moving        | 1.5                 | true               | false           | usual_stretch
  gusty         | 1.5                 | true               | true            | gust_stretch
}

test "no handling makes the flight blow up, standing, on the move or in gust after gust" (
  first: Setup,
  moves: List<(Setup, Pace, Tenths, Tenths)>,
) {
  set_time_limit(3m)
  roughness = each(Roughness.all)
  var flight = each(Flight(first), Flight.held(first))
  for (setup, pace, pull, step) in moves {
    if roughness.has_gusts { flight.start_gust() }
    if roughness.changes_pace { flight.choose_pace(pace) }
    fly(edit flight, roughness.seconds_a_move, setup, reach_of(pull, step))
    expect is_sound(flight, furthest: roughness.furthest)
  }
}

test "the longest line is stretched far by a run into a gust in a fresh wind, and springs back" {
  setup = Setup { wind: :fresh, lengths: 40, trim: Trim { knot: 20, tail: 14 } }
  var flight = Flight(setup), is_far = false
  flight.choose_pace(:run)
  for _ in 0..40 {
    flight.start_gust()
    fly(edit flight, 0.5, setup)
    expect is_sound(flight, furthest: gust_stretch)
    if not is_sound(flight) { is_far = true }
  }

  flight.choose_pace(:stand)
  fly(edit flight, 30.0, setup)
  expect is_far and is_sound(flight, furthest: 90.0) and flight.status == :flying
}

// The same handling gives the same flight, to the last digit. These recordings guard every constant
// and the order of every sum, so record them anew only when the flight is meant to change.

// Where the kite is after a pull, a step aside and some reeling.
fn place_after_handling(setup: Setup, shortest: Lengths) -> Vector {
  var flight = Flight(setup)
  fly(edit flight, 6.0, setup)
  fly(edit flight, 1.0, setup, Reach(pull: 1.0, step: -0.5))
  fly(edit flight, 9.0, Setup { ..setup, lengths: shortest })
  fly(edit flight, 9.0, Setup { ..setup, lengths: 30 })
  flight.disk.position
}

test "a pull, a step and reeling in and out leave the kite just where they're recorded to" {
  (setup, shortest, x, y, z) = each(
    (Setup {}, 16, -0.5339498681228699, 19.059751766418934, 24.061041313571607),
    (
      Setup { wind: :light, lengths: 17 },
      16,
      -0.17583157486399373,
      6.197641020097249,
      19.473051780193295,
    ),
    (
      Setup { wind: :light, lengths: 12, trim: Trim { bow: 6 } },
      11,
      -0.3912305325662043,
      7.432384529877936,
      16.368763425130535,
    ),
    (
      Setup { wind: :fresh, trim: Preset.dancer.trim },
      11,
      -4.30540668818159,
      20.650157975355445,
      28.0048160523431,
    ),
    (Setup { wind: :still }, 11, -1.8729330593529334, -0.004848735519609598, 12.334922970306865),
  )
  expect place_after_handling(setup, shortest) == Vector { x, y, z }
}

// Where the kite is after a launch by hand, a run, a puff from a new trim, and a change of wind.
fn place_after_running(first: Wind, second: Wind) -> Vector {
  setup = Setup { wind: first }
  var flight = Flight.held(setup)
  fly(edit flight, 3.0, setup)
  flight.choose_pace(:run)
  fly(edit flight, 8.0, setup)
  flight.choose_pace(:walk)
  fly(edit flight, 6.0, Setup { wind: second, trim: Preset.dragon.trim })
  flight.disk.position
}

test "a run, a new trim and a new wind, with no gust, leave the kite just where they're recorded to" {
  expect place_after_running(:still, :still)
    == Vector { x: -4.184374640132471, y: 18.23741593333511, z: -41.31868658090197 }
  expect place_after_running(:still, :light)
    == Vector { x: -2.5264377544173944, y: 21.253025607557788, z: -32.585578522768586 }
  expect place_after_running(:steady, :fresh)
    == Vector { x: 8.78143622353412, y: 24.843273889267273, z: -29.845458878218125 }
}
