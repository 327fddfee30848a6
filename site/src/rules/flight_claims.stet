// What Flight.advance claims of each tick, a subject at a time. These are written apart from the
// code that they judge, with their own numbers, so that one slip can't change both.
import ./air { Air }
import ./bridle { Bridle, Leg }
import ./cord { is_taut }
import ./disk { Disk }
import ./flight { Flight, Setup }
import ./grass { grass_load, lowest_height, snag }
import ./hand { Reach }
import ./line { Lengths, Line }
import ./runner { Runner }
import ./sail { Airflow }
import ./status { Status }
import ./tail { Tail, tail_root }
import ./trim { Trim }
import ./vector { Vector }

// The friend and the grass.

// A friend holds the kite still until it's pulled by more than 60 N, and it's down for good once
// its rim touches. A tick is aloft if the kite had been let go before it, and isn't down after it.
pub spec fn kite_is_held_then_flies_then_is_down(before: Flight, after: Flight) -> Bool {
  status: Status = match before.status {
    :held => if after.line.pull_at_kite().tension > 60.0 { :flying } else { :held }
    :flying => if lowest_height(after.disk) <= 0.0 { :down } else { :flying }
    :down => :down
  }

  is_aloft = before.status != :held and after.status != :down
  after.status == status
    and (before.status != :held or identical(after.disk, before.disk))
    and after.ticks_aloft == before.ticks_aloft + if is_aloft { 1 } else { 0 }
}

// The reel.

// It keeps forty lengths, and never turns away from what's asked for. It waits for a held kite,
// gives a stalled one no line, and leaves nine ticks between the notches of a short climber.
pub spec fn reel_turns_only_as_it_may(before: Flight, after: Flight, setup: Setup) -> Bool {
  (was, now) = (before.line, after.line)
  is_too_soon = is_short_climber_in_a_breeze(before, setup) and before.reel.ticks_since_notch < 9
  now.on_reel + now.in_air.size == 40
    and (now.in_air.size - setup.lengths).abs() <= (was.in_air.size - setup.lengths).abs()
    and (before.status != :held or not has_turned(was, now))
    and (not before.is_stalled() or now.notches_in_air() <= was.notches_in_air())
    and (not is_too_soon or not has_turned(was, now))
}

spec fn is_short_climber_in_a_breeze(flight: Flight, setup: Setup) -> Bool {
  flight.trim == Trim {}
    and flight.line.in_air.size < 16
    and flight.status != :down
    and setup.wind != :still
}

// A kite that's due a notch gets it. Line that's wanted and doesn't come is counted as waiting, and
// nothing else is.
pub spec fn wanted_line_comes_or_waits(before: Flight, after: Flight, setup: Setup) -> Bool {
  lack = setup.lengths - before.line.in_air.size
  is_wanting = if before.status == :held { lack != 0 } else { lack > 0 }
  has_stood = not has_turned(before.line, after.line)
  has_gained = after.line.notches_in_air() == before.line.notches_in_air() + 1
  since_notch = if has_stood { before.reel.ticks_since_notch + 1 } else { 0 }
  waited = if is_wanting and has_stood { before.reel.ticks_waited + 1 } else { 0 }
  (not is_due_a_notch(before, setup.lengths) or has_gained)
    and after.reel.ticks_since_notch == since_notch
    and after.reel.ticks_waited == waited
}

spec fn is_due_a_notch(flight: Flight, wanted: Lengths) -> Bool {
  flight.line.in_air.size < wanted
    and not flight.is_stalled()
    and flight.status != :held
    and flight.line.pull_at_hand().tension > 20.0
    and flight.reel.ticks_since_notch >= 9
}

spec fn has_turned(before: Line, after: Line) -> Bool {
  after.notches_in_air() != before.notches_in_air()
}

// The wind.

// It follows from the wind before and the setup, whatever the flyer's hand and legs do, and still
// air stays still. No gust starts by itself, and each is timed by the flight's clock.
pub spec fn wind_ignores_the_flyer(before: Flight, after: Flight, setup: Setup) -> Bool {
  is_becalmed = before.air.speed == 0.0 and setup.wind == :still
  identical(after.air, air_after_tick(before.air, before.trim, setup))
    and (not is_becalmed or after.air.speed == 0.0)
    and after.ticks == before.ticks + 1
    and latest_gust(after) == latest_gust(before)
}

spec fn air_after_tick(before: Air, trim: Trim, setup: Setup) -> Air {
  var after = before
  if setup.trim != trim { after.start_puff() }
  after.advance(setup.wind)
  after
}

// The tick at which the latest gust began.
pub spec fn latest_gust(flight: Flight) -> Int? { flight.ticks - try flight.air.ticks_since_gust }

pub spec fn keeps_gusts_apart(before: Flight, after: Flight) -> Bool {
  earlier = latest_gust(before) else return true
  latest_gust(after) is some(later) and (later == earlier or later - earlier >= 10 * 300)
}

// The flyer.

// Each tick of the flight is one tick of running and breathing. The hand goes where it's told, and
// feels the kite only through its own end of the line. That's the second length, if the first has
// just been wound in.
pub spec fn flyer_does_as_asked(before: Flight, after: Flight, reach: Reach) -> Bool {
  identical(after.runner, runner_after_tick(before.runner, after.status))
    and any end in before.line.in_air[..2] {
      identical(after.hand, hand.moved(before.hand, after.runner.footing(), reach, end.pull.force))
    }
}

spec fn runner_after_tick(before: Runner, status: Status) -> Runner {
  var after = before
  after.advance()
  if status == :down { after.choose(:stand) }
  after
}

// The forces.

// Once it's let go, the kite is moved by the air or the grass, the cords that are taut and its
// tail, and by nothing else.
pub spec fn kite_feels_only_its_forces(before: Flight, after: Flight, setup: Setup) -> Bool {
  last Tail.advance(_, tied_to, _, _) returned from_tail
    and identical(tied_to, before.disk)
    and (before.status == :held
      or identical(
        after.disk,
        kite_after_tick(before, after.air, after.bridle, setup.trim, from_tail),
      ))
}

// The line moves once, and its end gets the opposite of what those cords give the kite.
pub spec fn line_feels_the_opposite(before: Flight, after: Flight) -> Bool {
  Line.advance.calls.size == 1
    and every Line.advance(_, holder, on_knot, air) returned _ {
      identical(on_knot, force_on_knot(before, after.bridle))
        and identical(holder, after.hand)
        and identical(air, after.air)
    }
}

// What one leg gives the kite, which is nothing unless it's taut.
spec fn force_if_taut(before: Flight, bridle: Bridle, leg: Leg) -> Vector {
  (cord, anchor, knot) = (bridle.cord(leg), before.disk.bead_at(leg.anchor), before.line.knot())
  if is_taut(cord, anchor, knot) { cord.pull(anchor, knot).force } else { Vector {} }
}

spec fn force_on_knot(before: Flight, bridle: Bridle) -> Vector {
  Vector {}
    - force_if_taut(before, bridle, :left)
    - force_if_taut(before, bridle, :right)
    - force_if_taut(before, bridle, :lower)
}

// `air` and `bridle` are as the tick leaves them, since they change before anything moves.
spec fn kite_after_tick(
  before: Flight,
  air: Air,
  bridle: Bridle,
  trim: Trim,
  from_tail: Vector,
) -> Disk {
  var kite = before.disk
  airflow = Airflow(air.wind_at(kite.position), kite)
  var load = if before.status == :down { grass_load(kite) } else { airflow.load_on(kite, trim.bow) }

  load.add(force_if_taut(before, bridle, :left), kite.arm_to(Leg.left.anchor))
  load.add(force_if_taut(before, bridle, :right), kite.arm_to(Leg.right.anchor))
  load.add(force_if_taut(before, bridle, :lower), kite.arm_to(Leg.lower.anchor))
  load.add(from_tail, kite.arm_to(tail_root))
  kite.advance(load)
  if before.status == :down { snag(edit kite) }
  kite
}
