import random
import ./air { Air }
import ./bead { tick }
import ./flight { Flight, Setup }
import ./grass { lowest_height }
import ./hand { Reach }
import ./helpers { fly, settled }
import ./mood { Mood }
import ./outing { Outing }
import ./vector { Vector }

// The reel on a bare line, with no kite.

const fixed_hand = Bead { position: Vector { y: 1.0 } }

fn lift(edit line: Line) { line.advance(fixed_hand, Vector { y: 200.0 }, Air(:still)) }

fn taut_line() -> Line {
  var line = Line(20, fixed_hand.position, Vector { y: 1.3 })
  lift(edit line)
  line
}

test "the reel moves two lengths a second, and stops at the number that's wanted" (
  wanted: Lengths,
) {
  var line = taut_line()
  for _ in 0..(wanted - 20).abs() * 150 + 150 {
    turn(edit line, wanted, fixed_hand)
    lift(edit line)
  }

  expect line.in_air.size == wanted and line.on_reel == 40 - wanted
  expect line.notches_in_air() == wanted * 150
}

test "a length that's half wound in and then wanted back is let out to its end, and no further" {
  var line = taut_line()
  for _ in 0..40 { turn(edit line, 19, fixed_hand) }
  expect line.notches_in_air() == 20 * 150 - 40
  for _ in 0..50 { turn(edit line, 20, fixed_hand) }
  expect line.notches_in_air() == 20 * 150
}

test "a slack line takes nothing off the reel" {
  var line = Line(20, fixed_hand.position, Vector { z: 0.5 })
  for _ in 0..300 { turn(edit line, 30, fixed_hand) }
  expect line.in_air.size == 20
}

// The reel's paces.

test "ten lengths come in over five seconds in still air, and over fifteen in a breeze" {
  (wind, seconds) = each((Wind.still, 5.0), (Wind.light, 15.0))
  var flight = Flight(Setup { wind, lengths: 40 })
  fly(edit flight, seconds - 0.1, Setup { wind, lengths: 30 })
  expect flight.line.in_air.size == 31
  fly(edit flight, 0.1, Setup { wind, lengths: 30 })
  expect flight.line.in_air.size == 30
}

test "a climber's fifteenth length takes five seconds to come in, but only in a breeze" {
  wind = each(Wind.all)
  var flight = Flight(Setup { wind, lengths: 15 })
  fly(edit flight, (if wind == :still { 0.5 } else { 5.0 }) - tick, Setup { wind, lengths: 14 })
  expect flight.line.in_air.size == 15
  fly(edit flight, tick, Setup { wind, lengths: 14 })
  expect flight.line.in_air.size == 14
}

test "a dancer that's swooping on a short line is reeled in no slower for it" {
  dancing = Setup { trim: Preset.dancer.trim, lengths: 15 }
  var flight = settled(dancing)
  expect flight.disk.velocity.length() > 2.5
  fly(edit flight, 3.0, Setup { ..dancing, lengths: 13 })
  expect flight.line.in_air.size == 13 and flight.status != :down
}

test "a climber that's well short of a stall gets two lengths in a second" {
  var flight = settled(Setup { wind: :fresh })
  fly(edit flight, 1.0, Setup { wind: :fresh, lengths: 40 })

  // Each new length is slack for its first tick, which draws no line.
  expect flight.line.notches_in_air() == 22 * 150 - 2
}

// Line that's asked for keeps coming, or is said to be waiting.

test "a soarer in a steady wind gets from twenty lengths to forty in three minutes, and stays up" {
  set_time_limit(2m)
  soaring = Setup { trim: Preset.soarer.trim }
  var flight = Flight(soaring)
  fly(edit flight, each(15.0, 20.0, 40.0, 60.0), soaring)
  fly(edit flight, 180.0, Setup { ..soaring, lengths: 40 })
  expect flight.line.in_air.size == 40 and flight.status != :down
}

type Seconds = Int where 0 <= it <= 40

test "whatever the trim, a kite that pulls and isn't stalled keeps getting the line that's wanted" (
  setup: Setup,
  start: Seconds,
) {
  set_time_limit(5m)
  var flight = Flight(setup), seconds_owed = 0.0
  fly(edit flight, F64(start), setup)
  while flight.line.in_air.size < 40 and flight.seconds() < 100.0 {
    count = flight.line.in_air.size
    if not flight.is_stalled() and flight.line.pull_at_hand().tension > 20.0 {
      seconds_owed += tick
    }

    flight.advance(Setup { ..setup, lengths: 40 }, Reach())
    if flight.line.in_air.size > count { seconds_owed = 0.0 }

    // Each length takes less than six seconds of such flight.
    expect seconds_owed < 6.0
  }
}

test "line is waiting two seconds after it's asked for, until it moves or isn't wanted" {
  stalling = Setup { trim: Trim { knot: 20 } }
  more = Setup { ..stalling, lengths: 40 }
  var flight = Flight(Setup {})
  fly(edit flight, 12.0, stalling)
  fly(edit flight, 2.0 - tick, more)
  expect flight.holdup() is none
  fly(edit flight, tick, more)
  expect flight.holdup() == :stall

  if each(true, false) {
    flight.advance(stalling, Reach())
  } else {
    while flight.line.in_air.size == 20 {
      expect flight.holdup() == :stall or not flight.is_stalled()
      expect flight.holdup() is not none
      flight.advance(Setup { lengths: 40 }, Reach())
    }
  }

  expect flight.holdup() is none
}

test "a line that's said to be slack isn't pulling hard enough to draw any, or is about to move" (
  setup: Setup,
) {
  set_time_limit(5m)
  var flight = Flight(setup)
  for _ in 0..30 * 300 {
    is_misjudged = flight.holdup() == :slack and flight.line.pull_at_hand().tension > 20.0
    flight.advance(Setup { ..setup, lengths: 40 }, Reach())
    if is_misjudged { expect flight.holdup() is none }
  }
}

test "the reel waits for a held kite, in or out, and turns once it's let go" {
  asked = Setup { lengths: each(19, 21) }
  var flight = Flight.held(Setup {})
  fly(edit flight, 2.0 - tick, asked)
  expect flight.holdup() is none
  fly(edit flight, tick, asked)
  expect flight.holdup() == :held and flight.line.notches_in_air() == 20 * 150

  flight.choose_pace(:run)
  fly(edit flight, 6.0, asked)
  expect flight.holdup() is none and flight.line.in_air.size == asked.lengths
}

// The climber's promise: in a breeze, the reel alone doesn't crash it. A kite that's down stays
// down, so these only have to look at the end of a flight.

type Breeze = Wind where it != :still

// The lengths that are asked for, and the seconds until the next request.
type Request = (Lengths, Int)

// A climber that's launched on the first request's line, and flown in frames, as on the page.
fn reeled(wind: Breeze, requests: [Request]) -> Outing {
  var flown = Outing(Setup { wind, lengths: requests[0].0 })
  for (lengths, seconds) in requests {
    for _ in 0..seconds * 10 { flown.advance_by(0.1, Setup { wind, lengths }, Reach()) }
  }

  flown
}

test "a climber on the shortest line stays up when all of it is let out, and then holds steady" {
  expect Mood.of(reeled(:steady, [(10, 20), (40, 90)])) == :steady
}

test "a climber stays up when it's reeled all the way in, or the reel is turned back on a short line" {
  (wind, requests): (Breeze, List<Request>) = each(
    (:steady, [(20, 33), (10, 60)]),
    (:light, [(20, 27), (10, 23), (40, 30)]),
    (:light, [(10, 35), (20, 6), (10, 30)]),
    (:fresh, [(10, 26), (20, 2), (10, 30)]),
  )
  expect reeled(wind, requests).flight.status == :flying
}

test "in any breeze, a climber can be reeled from any length to any other, and stays up" (
  wind: Breeze,
  from: Lengths,
  to: Lengths,
  start: Seconds,
) {
  set_time_limit(5m)
  flight = reeled(wind, [(from, start), (to, 75)]).flight
  expect flight.status == :flying and flight.line.in_air.size == to
}

test "in any breeze, a climber stays up however often it's reeled in short and let out again" (
  wind: Breeze,
  seed: u64,
) {
  set_time_limit(10m)
  var requests: List<Request> = [(20, 0)], dice = random.new(seed)
  for _ in 0..15 {
    for lengths in [10 + dice.below(2), 11 + dice.below(30)] {
      requests.push((lengths, 1 + dice.below(if lengths < 12 { 30 } else { 8 })))
    }
  }

  requests.push((10, 20))
  expect reeled(wind, requests).flight.status == :flying
}

test "a climber that's low in a light wind stays up when it's reeled at the turns of its swoop" {
  set_time_limit(2m)

  // A long search found these two runs of changes.
  var dice = random.new(each(4390, 5596)), flight = Flight(Setup { wind: :light })
  for change in 0..30 {
    lengths = if change % 2 == 0 { max(7 + dice.below(6), 10) } else { 11 + dice.below(12) }
    fly(edit flight, F64(dice.below(9000)) * tick, Setup { wind: :light, lengths })
  }

  expect flight.status == :flying
}

test "a climber in a fresh wind stays up when the reel is turned back and forth on a short line" {
  set_time_limit(3m)

  // Each step is the lengths that are asked for, and the seconds until the next.
  steps: List<(Lengths, F64)> = each(
    [(20, 1.0), (10, 4.0), (20, 60.0)],
    [(20, 1.0), (10, 4.0), (20, 4.0), (10, 4.0), (20, 2.0), (10, 60.0)],
  )
  short = Setup { wind: :fresh, lengths: 10 }
  var waiting = Flight(Setup {}), crashing_waits = List<Int>()
  fly(edit waiting, 1.0, Setup {})
  fly(edit waiting, 20.0, short)
  for first_wait in 20..120 {
    var flight = copy waiting
    for (lengths, seconds) in steps { fly(edit flight, seconds, Setup { ..short, lengths }) }
    if flight.status == :down { crashing_waits.push(first_wait) }
    expect flight.status == :down or flight.line.in_air.size == steps[steps.size - 1].0
    fly(edit waiting, 1.0, short)
  }

  expect crashing_waits == []
}

// The lowest that the rim comes in the next five seconds, if the line is then wound right in.
fn lowest_to_come(flight: Flight, wind: Wind) -> F64 {
  var ahead = copy flight, lowest = lowest_height(flight.disk)
  for _ in 0..5 * 300 {
    ahead.advance(Setup { wind, lengths: 10 }, Reach())
    lowest = min(lowest, lowest_height(ahead.disk))
  }

  lowest
}

// Random reeling almost never hits the rhythm of a swoop. So each second this tries the reel both
// ways, and goes on with the few flights that are headed lowest.
test "in any breeze, a climber stays up for a flyer who's searching for a way to reel it down" {
  set_time_limit(5m)
  wind = each(Wind.light, Wind.steady, Wind.fresh)
  var start = Flight(Setup { wind })
  fly(edit start, each(25.0, 40.0), Setup { wind, lengths: 10 })
  var flights: List<Flight> = [start]
  for _ in 0..60 {
    var tries = List<(F64, Flight)>()
    for flight in flights {
      for setup in [Setup { wind, lengths: 10 }, Setup { wind, lengths: 40 }] {
        var tried = copy flight
        fly(edit tried, 1.0, setup)
        tries.push((lowest_to_come(tried, wind), tried))
      }
    }

    tries.sort_with((one, other) => one.0 < other.0)
    expect tries[0].0 > 0.0
    tries.truncate(8)
    flights = tries.map(tried => tried.1)
  }
}
