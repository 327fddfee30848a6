// The whole flight, from the hand to the tip of the tail.
import math { tau }
import ./air { Air, Wind }
import ./bead { Bead, tick, ticks_a_second }
import ./bridle { Bridle, Leg }
import ./cord { Pull, is_taut }
import ./disk { Disk }
import ./grass { clears_grass_by, grass_load, lowest_height, snag }
import ./hand { Reach, resting_place }
import ./line { Lengths, Line }
import ./reel { Conditions, Holdup, Reel }
import ./runner { Pace, Runner }
import ./sail { Airflow }
import ./status { Status }
import ./tail { Tail, tail_root }
import ./trim { Trim }
import ./vector { Vector }

// In radians: how far above the horizon the kite starts, and how far its nose is raised.
const launch_elevation = 0.62
const launch_pitch = 0.65

// How a friend holds the kite: the height of its middle, and the radians by which its nose is
// raised.
const held_height = 3.0
const held_pitch = tau / 6.0

// The friend lets go when the pull at the kite is more than this many newtons.
const release_pull = 60.0

// Everything that the flyer chooses, apart from where the hand is.
pub data Setup { trim: Trim = Trim {}, wind: Wind = :steady, lengths: Lengths = 20 }

// `held_at` is where a friend held the kite, if one did.
pub type Flight {
  pub readonly air: Air,
  pub readonly runner: Runner = Runner(),
  pub readonly hand: Bead,
  pub readonly reel: Reel = Reel(),
  pub readonly line: Line,
  pub readonly bridle: Bridle,
  pub readonly disk: Disk,
  pub readonly tail: Tail,
  pub readonly trim: Trim,
  pub readonly ticks: Int = 0,
  pub readonly ticks_aloft: Size = 0,
  pub readonly held_at: Vector? = none,
  pub readonly status: Status = :flying,
}
  claim if @status == :down { @runner.pace == :stand }

  // However it crashed and whatever is done, a kite that's down is never over 1 m off the grass.
  claim if @status == :down { not clears_grass_by(@disk, 1.0) }

  // Whatever is done to a flight, it never starts two gusts less than 10 s apart.
  claim every pub method { keeps_gusts_apart(old self, self) }

// A kite that has just been let go, a little to one side of the wind.
pub fn Flight.new(setup: Setup) -> Flight {
  claim result.line.in_air.size == setup.lengths and result.status == :flying
  claim identical(result.runner, Runner()) and result.ticks_aloft == 0
  claim result.air.ticks_since_gust is none

  step = Vector { x: -0.12, y: launch_elevation.sin(), z: launch_elevation.cos() } * 1.15
  line = Line(setup.lengths, resting_place, step)
  bridle = Bridle(setup.trim.knot)
  var disk = Disk.pitched(Vector {}, launch_pitch)
  disk.position = line.knot().position - disk.arm_to(bridle.taut_knot())
  Flight.rigged(setup, line, bridle, disk)
}

// A kite that a friend holds straight downwind, with the line laid out to it.
pub fn Flight.held(setup: Setup) -> Flight {
  claim result.line.in_air.size == setup.lengths and result.status == :held
  claim identical(result.runner, Runner()) and result.ticks_aloft == 0
  claim result.air.ticks_since_gust is none

  bridle = Bridle(setup.trim.knot)
  var disk = Disk.pitched(Vector { y: held_height }, held_pitch)
  to_knot = disk.arm_to(bridle.taut_knot())
  rise = (held_height + to_knot.y - resting_place.y) / F64(setup.lengths)
  line = Line(setup.lengths, resting_place, Vector { y: rise, z: (1.0 - rise * rise).sqrt() })
  disk.position.z = line.knot().position.z - to_knot.z
  Flight { ..Flight.rigged(setup, line, bridle, disk), held_at: disk.position, status: :held }
}

fn Flight.rigged(setup: Setup, take line: Line, bridle: Bridle, disk: Disk) -> Flight {
  tail = Tail(setup.trim.tail, disk)
  Flight {
    air: Air(setup.wind),
    hand: Bead { position: resting_place },
    line,
    bridle,
    disk,
    tail,
    trim: setup.trim,
  }
}

pub fn Flight.seconds(self) -> F64 { F64(@ticks) * tick }

pub fn Flight.seconds_aloft(self) -> Int {
  claim result * 300 <= @ticks_aloft < (result + 1) * 300

  @ticks_aloft / ticks_a_second
}

pub fn Flight.airflow(self) -> Airflow {
  claim identical(result.passing, @air.wind_at(@disk.position) - @disk.velocity)
  claim identical(result.angle, sail.angle_to_paper(result.passing, @disk.back))

  Airflow(@air.wind_at(@disk.position), @disk)
}

pub fn Flight.is_stalled(self) -> Bool {
  claim result == (@status == :flying and @airflow().angle.abs() > 28.0)

  @status == :flying and @airflow().is_stalled()
}

pub fn Flight.holdup(self) -> Holdup? {
  claim (result is none) == (@reel.ticks_waited < 2 * 300)
  claim if result is some(why) {
    (why == :stall) == @is_stalled() and (why == :held) == (@status == :held)
  }

  @reel.holdup(@status, @is_stalled())
}

pub fn Flight.pull_of(self, leg: Leg) -> Pull {
  claim identical(result, @bridle.cord(leg).pull(@disk.bead_at(leg.anchor), @line.knot()))

  @bridle.pull(leg, @disk, @line.knot())
}

pub fn Flight.offers(self, pace: Pace) -> Bool {
  claim result == match pace {
    :stand => true
    :walk => @status != :down
    :run => @status != :down and not @runner.is_out_of_breath
  }

  pace == :stand or (@status != :down and @runner.can_take(pace))
}

pub fn Flight.choose_pace(edit self, pace: Pace) {
  claim @runner.pace == if old @offers(pace) { pace } else { old @runner.pace }
  claim identical(self, Flight { ..old self, runner: @runner })
  claim @runner.breath == old @runner.breath and @runner.speed == old @runner.speed

  if @offers(pace) { @runner.choose(pace) }
}

pub fn Flight.start_gust(edit self) {
  claim latest_gust(self)
    == if old @air.offers_gust() { some(@ticks) } else { latest_gust(old self) }
  claim identical(self, Flight { ..old self, air: @air })

  @air.start_gust()
}

// Moves everything on by one tick.
pub fn Flight.advance(edit self, setup: Setup, reach: Reach) {
  claim @line.on_reel + @line.in_air.size == 40
  claim (@line.in_air.size - setup.lengths).abs() <= (old @line.in_air.size - setup.lengths).abs()

  // A friend lets go at a pull of over 60 N, and the kite is down for good once its rim touches.
  claim @status == match old @status {
    :held => if @line.pull_at_kite().tension > 60.0 { :flying } else { :held }
    :flying => if lowest_height(@disk) <= 0.0 { :down } else { :flying }
    :down => :down
  }

  // A held kite is still, and the reel waits for it.
  claim if old @status == :held {
    identical(@disk, old @disk) and not has_turned(old @line, @line)
  }

  // A tick is aloft if the kite had been let go before it, and isn't down after it.
  claim @ticks_aloft
    == old @ticks_aloft + if old @status == :held or @status == :down { 0 } else { 1 }

  // A stalled kite is never given more line, which would drop it.
  claim if old @is_stalled() { @line.notches_in_air() <= old @line.notches_in_air() }

  // One that isn't stalled or held, and pulls, gets a notch of the line that it lacks if it has had
  // none in the last nine ticks.
  claim @reel.ticks_since_notch
    == if has_turned(old @line, @line) { 0 } else { old @reel.ticks_since_notch + 1 }
  claim if is_due_a_notch(old self, setup.lengths) {
    @line.notches_in_air() == old @line.notches_in_air() + 1
  }

  // In a breeze, a climber that's up on under sixteen lengths is never reeled any faster than that.
  spec is_short_climber = old @trim == Trim {} and old @line.in_air.size < 16
  claim if is_short_climber and setup.wind != :still and old @status != :down {
    old @reel.ticks_since_notch >= 9 or not has_turned(old @line, @line)
  }

  // Line that's wanted either comes or is counted as waiting, and nothing else is.
  spec in_air = old @line.in_air.size
  spec is_wanting = if old @status == :held {
    in_air != setup.lengths
  } else {
    in_air < setup.lengths
  }

  claim @reel.ticks_waited
    == if is_wanting and not has_turned(old @line, @line) { old @reel.ticks_waited + 1 } else { 0 }

  // The wind follows from the wind before and the setup, whatever the flyer's hand and legs do.
  claim identical(@air, air_after_tick(old @air, old @trim, setup))
  claim if old @air.speed == 0.0 and setup.wind == :still { @air.speed == 0.0 }

  // No gust starts by itself, and each is timed by the flight's clock.
  claim @ticks == old @ticks + 1 and latest_gust(self) == latest_gust(old self)

  // Each tick of the flight is one tick of running and breathing.
  claim identical(@runner, runner_after_tick(old @runner, @status))

  // The hand goes where it's told, and feels the kite only through its own end of the line.
  // That's the second length, if the first has just been wound in.
  claim any end in (old @line.in_air)[..2] {
    identical(@hand, hand.moved(old @hand, @runner.footing(), reach, end.pull.force))
  }

  // Once it's let go, the kite is moved by the air or the grass, the cords that are taut and its
  // tail, and by nothing else.
  claim last Tail.advance(_, tied_to, _, _) returned from_tail
    and identical(tied_to, old @disk)
    and (old @status == :held
      or identical(@disk, kite_after_tick(old self, @air, @bridle, setup.trim, from_tail)))

  // The line moves once, and its end gets the opposite of what those cords give the kite.
  claim Line.advance.calls.size == 1
  claim every Line.advance(_, holder, on_knot, air) returned _ {
    identical(on_knot, force_on_knot(old self, @bridle))
      and identical(holder, @hand)
      and identical(air, @air)
  }

  @follow(setup)
  @runner.advance()
  @hand = hand.moved(@hand, @runner.footing(), reach, @line.pull_at_hand().force)

  airflow = @airflow()
  var load = if @status == :down {
    grass_load(@disk)
  } else {
    airflow.load_on(@disk, @trim.bow_share())
  }

  var on_knot = Vector {}
  for leg in Leg.all {
    force = @pull_of(leg).force
    load.add(force, @disk.arm_to(leg.anchor))
    on_knot -= force
  }

  flutter = if @status == :down { 0.0 } else { airflow.passing.length() }
  load.add(@tail.advance(@disk, flutter, @air), @disk.arm_to(tail_root))
  @line.advance(@hand, on_knot, @air)
  match @status {
    :held => if @line.pull_at_kite().tension > release_pull { @status = :flying }
    :flying => {
      @disk.advance(load)
      if lowest_height(@disk) <= 0.0 {
        @status = :down
        @runner.choose(:stand)
      } else {
        @ticks_aloft += 1
      }
    }
    :down => {
      @disk.advance(load)
      snag(edit @disk)
    }
  }

  @ticks += 1
}

fn Flight.follow(edit self, setup: Setup) {
  claim identical(@disk, old @disk) and identical(@line.knot(), old @line.knot())
  claim @trim == setup.trim and @status == old @status
  claim identical(@hand, old @hand) and identical(@runner, old @runner)
  claim any end in (old @line.in_air)[..2] { identical(@line.pull_at_hand(), end.pull) }
  claim @ticks_aloft == old @ticks_aloft and @ticks == old @ticks
  claim identical(@air, air_after_tick(old @air, old @trim, setup))
  claim if old @air.speed == 0.0 and setup.wind == :still { @air.speed == 0.0 }
  claim if old @is_stalled() { @line.notches_in_air() <= old @line.notches_in_air() }

  conditions = Conditions { status: @status, airflow: @airflow(), trim: @trim, wind: setup.wind }
  @reel.advance(edit @line, setup.lengths, @hand, conditions)

  // Left alone, a dance takes half a minute to grow. A puff shows at once how a new trim behaves.
  if setup.trim != @trim { @air.start_puff() }
  @trim = setup.trim

  @air.advance(setup.wind)
  @bridle.slide_toward(@trim.knot)
  @tail.trim_to(@trim.tail, @disk)
}

spec fn has_turned(before: Line, after: Line) -> Bool {
  after.notches_in_air() != before.notches_in_air()
}

spec fn is_due_a_notch(flight: Flight, wanted: Lengths) -> Bool {
  flight.line.in_air.size < wanted
    and not flight.is_stalled()
    and flight.status != :held
    and flight.line.pull_at_hand().tension > 20.0
    and flight.reel.ticks_since_notch >= 9
}

// The tick at which the latest gust began.
spec fn latest_gust(flight: Flight) -> Int? { flight.ticks - try flight.air.ticks_since_gust }

spec fn keeps_gusts_apart(before: Flight, after: Flight) -> Bool {
  earlier = latest_gust(before) else return true
  latest_gust(after) is some(later) and (later == earlier or later - earlier >= 10 * 300)
}

spec fn air_after_tick(before: Air, trim: Trim, setup: Setup) -> Air {
  var after = before
  if setup.trim != trim { after.start_puff() }
  after.advance(setup.wind)
  after
}

spec fn runner_after_tick(before: Runner, status: Status) -> Runner {
  var after = before
  after.advance()
  if status == :down { after.choose(:stand) }
  after
}

// What one leg gives the kite, which is nothing unless it's taut.
spec fn force_if_taut(before: Flight, bridle: Bridle, leg: Leg) -> Vector {
  (cord, anchor, knot) = (bridle.cord(leg), before.disk.bead_at(leg.anchor), before.line.knot())
  if is_taut(cord, anchor, knot) { cord.pull(anchor, knot).force } else { Vector {} }
}

spec fn force_on_knot(before: Flight, bridle: Bridle) -> Vector {
  Vector {}
    - force_if_taut(before, bridle, :left)
    - force_if_taut(before, bridle, :right)
    - force_if_taut(before, bridle, :lower)
}

// `air` and `bridle` are as the tick leaves them, since they change before anything moves.
spec fn kite_after_tick(
  before: Flight,
  air: Air,
  bridle: Bridle,
  trim: Trim,
  from_tail: Vector,
) -> Disk {
  var kite = before.disk
  airflow = Airflow(air.wind_at(kite.position), kite)
  var load = if before.status == :down {
    grass_load(kite)
  } else {
    airflow.load_on(kite, trim.bow_share())
  }

  load.add(force_if_taut(before, bridle, :left), kite.arm_to(Leg.left.anchor))
  load.add(force_if_taut(before, bridle, :right), kite.arm_to(Leg.right.anchor))
  load.add(force_if_taut(before, bridle, :lower), kite.arm_to(Leg.lower.anchor))
  load.add(from_tail, kite.arm_to(tail_root))
  kite.advance(load)
  if before.status == :down { snag(edit kite) }
  kite
}
