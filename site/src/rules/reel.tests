import ./air { Air }
import ./bead { tick }
import ./flight { Flight, Setup }
import ./hand { Reach }
import ./helpers { fly, settled }
import ./vector { Vector }

// The reel on a bare line, with no kite.

const fixed_hand = Bead { position: Vector { y: 1.0 } }

fn lift(edit line: Line) { line.advance(fixed_hand, Vector { y: 200.0 }, Air(:still)) }

fn taut_line() -> Line {
  var line = Line(20, fixed_hand.position, Vector { y: 1.3 })
  lift(edit line)
  line
}

test "the reel moves two lengths a second, and stops at the number that's wanted" (
  wanted: Lengths,
) {
  var line = taut_line()
  for _ in 0..(wanted - 20).abs() * 150 + 150 {
    turn(edit line, wanted, fixed_hand)
    lift(edit line)
  }

  expect line.in_air.size == wanted and line.on_reel == 40 - wanted
  expect line.notches_in_air() == wanted * 150
}

test "a length that's half wound in and then wanted back is let out to its end, and no further" {
  var line = taut_line()
  for _ in 0..40 { turn(edit line, 19, fixed_hand) }
  expect line.notches_in_air() == 20 * 150 - 40
  for _ in 0..50 { turn(edit line, 20, fixed_hand) }
  expect line.notches_in_air() == 20 * 150
}

test "a slack line takes nothing off the reel" {
  var line = Line(20, fixed_hand.position, Vector { z: 0.5 })
  for _ in 0..300 { turn(edit line, 30, fixed_hand) }
  expect line.in_air.size == 20
}

// The reel's paces.

test "ten lengths come in over five seconds in still air, and over fifteen in a breeze" {
  (wind, seconds) = each((Wind.still, 5.0), (Wind.light, 15.0))
  var flight = Flight(Setup { wind, lengths: 40 })
  fly(edit flight, seconds - 0.1, Setup { wind, lengths: 30 })
  expect flight.line.in_air.size == 31
  fly(edit flight, 0.1, Setup { wind, lengths: 30 })
  expect flight.line.in_air.size == 30
}

test "a climber's fifteenth length takes five seconds to come in, but only in a breeze" {
  wind = each(Wind.all)
  var flight = Flight(Setup { wind, lengths: 15 })
  fly(edit flight, (if wind == :still { 0.5 } else { 5.0 }) - tick, Setup { wind, lengths: 14 })
  expect flight.line.in_air.size == 15
  fly(edit flight, tick, Setup { wind, lengths: 14 })
  expect flight.line.in_air.size == 14
}

test "a dancer that's swooping on a short line is reeled in no slower for it" {
  dancing = Setup { trim: Preset.dancer.trim, lengths: 15 }
  var flight = settled(dancing)
  expect flight.disk.velocity.length() > 2.5
  fly(edit flight, 3.0, Setup { ..dancing, lengths: 13 })
  expect flight.line.in_air.size == 13 and flight.status != :down
}

test "a climber that's well short of a stall gets two lengths in a second" {
  var flight = settled(Setup { wind: :fresh })
  fly(edit flight, 1.0, Setup { wind: :fresh, lengths: 40 })

  // Each new length is slack for its first tick, which draws no line.
  expect flight.line.notches_in_air() == 22 * 150 - 2
}

// Line that's asked for keeps coming, or is said to be waiting.

test "a soarer in a steady wind gets from twenty lengths to forty in three minutes, and stays up" {
  set_time_limit(2m)
  soaring = Setup { trim: Preset.soarer.trim }
  var flight = Flight(soaring)
  fly(edit flight, each(15.0, 20.0, 40.0, 60.0), soaring)
  fly(edit flight, 180.0, Setup { ..soaring, lengths: 40 })
  expect flight.line.in_air.size == 40 and flight.status != :down
}

type Seconds = Int where 0 <= it <= 40

test "whatever the trim, a kite that pulls and isn't stalled keeps getting the line that's wanted" (
  setup: Setup,
  start: Seconds,
) {
  set_time_limit(5m)
  var flight = Flight(setup), seconds_owed = 0.0
  fly(edit flight, F64(start), setup)
  while flight.line.in_air.size < 40 and flight.seconds() < 100.0 {
    count = flight.line.in_air.size
    if not flight.is_stalled() and flight.line.pull_at_hand().tension > 20.0 {
      seconds_owed += tick
    }

    flight.advance(Setup { ..setup, lengths: 40 }, Reach())
    if flight.line.in_air.size > count { seconds_owed = 0.0 }

    // Each length takes less than six seconds of such flight.
    expect seconds_owed < 6.0
  }
}

test "line is waiting two seconds after it's asked for, until it moves or isn't wanted" {
  stalling = Setup { trim: Trim { knot: 20 } }
  more = Setup { ..stalling, lengths: 40 }
  var flight = Flight(Setup {})
  fly(edit flight, 12.0, stalling)
  fly(edit flight, 2.0 - tick, more)
  expect flight.holdup() is none
  fly(edit flight, tick, more)
  expect flight.holdup() == :stall

  if each(true, false) {
    flight.advance(stalling, Reach())
  } else {
    while flight.line.in_air.size == 20 {
      expect flight.holdup() == :stall or not flight.is_stalled()
      expect flight.holdup() is not none
      flight.advance(Setup { lengths: 40 }, Reach())
    }
  }

  expect flight.holdup() is none
}

test "a line that's said to be slack isn't pulling hard enough to draw any, or is about to move" (
  setup: Setup,
) {
  set_time_limit(5m)
  var flight = Flight(setup)
  for _ in 0..30 * 300 {
    is_misjudged = flight.holdup() == :slack and flight.line.pull_at_hand().tension > 20.0
    flight.advance(Setup { ..setup, lengths: 40 }, Reach())
    if is_misjudged { expect flight.holdup() is none }
  }
}

test "the reel waits for a held kite, in or out, and turns once it's let go" {
  asked = Setup { lengths: each(19, 21) }
  var flight = Flight.held(Setup {})
  fly(edit flight, 2.0 - tick, asked)
  expect flight.holdup() is none
  fly(edit flight, tick, asked)
  expect flight.holdup() == :held and flight.line.notches_in_air() == 20 * 150

  flight.choose_pace(:run)
  fly(edit flight, 6.0, asked)
  expect flight.holdup() is none and flight.line.in_air.size == asked.lengths
}
