// The whole flight, from the hand to the tip of the tail.
import math { tau }
import ./air { Air, Wind }
import ./bead { Bead, tick, ticks_a_second }
import ./bridle { Bridle, Leg }
import ./cord { Pull }
import ./disk { Disk, Load }
import ./flight_claims { keeps_gusts_apart, latest_gust }
import ./grass { clears_grass_by, grass_load, lowest_height, snag }
import ./hand { Reach, resting_place }
import ./line { Lengths, Line }
import ./reel { Conditions, Holdup, Reel }
import ./runner { Pace, Runner }
import ./sail { Airflow }
import ./status { Status }
import ./tail { Tail, tail_root }
import ./trim { Trim }
import ./vector { Vector }

// In radians: how far above the horizon the kite starts, and how far its nose is raised.
const launch_elevation = 0.62
const launch_pitch = 0.65

// How a friend holds the kite: the height of its middle, and the radians by which its nose is
// raised.
const held_height = 3.0
const held_pitch = tau / 6.0

// The friend lets go when the pull at the kite is more than this many newtons.
const release_pull = 60.0

// Everything that the flyer chooses, apart from where the hand is.
pub data Setup { trim: Trim = Trim {}, wind: Wind = :steady, lengths: Lengths = 20 }

// `held_at` is where a friend held the kite, if one did.
pub type Flight {
  pub readonly air: Air,
  pub readonly runner: Runner = Runner(),
  pub readonly hand: Bead,
  pub readonly reel: Reel = Reel(),
  pub readonly line: Line,
  pub readonly bridle: Bridle,
  pub readonly disk: Disk,
  pub readonly tail: Tail,
  pub readonly trim: Trim,
  pub readonly ticks: Int = 0,
  pub readonly ticks_aloft: Size = 0,
  pub readonly held_at: Vector? = none,
  pub readonly status: Status = :flying,
}
  claim if @status == :down { @runner.pace == :stand }

  // However it crashed and whatever is done, a kite that's down is never over 1 m off the grass.
  claim if @status == :down { not clears_grass_by(@disk, 1.0) }

  // Whatever is done to a flight, it never starts two gusts less than 10 s apart.
  claim every pub method { keeps_gusts_apart(old self, self) }

// A kite that has just been let go, a little to one side of the wind.
pub fn Flight.new(setup: Setup) -> Flight {
  claim result.line.in_air.size == setup.lengths and result.status == :flying
  claim identical(result.runner, Runner()) and result.ticks_aloft == 0
  claim result.air.ticks_since_gust is none

  step = Vector { x: -0.12, y: launch_elevation.sin(), z: launch_elevation.cos() } * 1.15
  line = Line(setup.lengths, resting_place, step)
  bridle = Bridle(setup.trim.knot)
  var disk = Disk.pitched(Vector {}, launch_pitch)
  disk.position = line.knot().position - disk.arm_to(bridle.taut_knot())
  Flight.rigged(setup, line, bridle, disk)
}

// A kite that a friend holds straight downwind, with the line laid out to it.
pub fn Flight.held(setup: Setup) -> Flight {
  claim result.line.in_air.size == setup.lengths and result.status == :held
  claim identical(result.runner, Runner()) and result.ticks_aloft == 0
  claim result.air.ticks_since_gust is none

  bridle = Bridle(setup.trim.knot)
  var disk = Disk.pitched(Vector { y: held_height }, held_pitch)
  to_knot = disk.arm_to(bridle.taut_knot())
  rise = (held_height + to_knot.y - resting_place.y) / F64(setup.lengths)
  line = Line(setup.lengths, resting_place, Vector { y: rise, z: (1.0 - rise * rise).sqrt() })
  disk.position.z = line.knot().position.z - to_knot.z
  Flight { ..Flight.rigged(setup, line, bridle, disk), held_at: disk.position, status: :held }
}

fn Flight.rigged(setup: Setup, take line: Line, bridle: Bridle, disk: Disk) -> Flight {
  tail = Tail(setup.trim.tail, disk)
  Flight {
    air: Air(setup.wind),
    hand: Bead { position: resting_place },
    line,
    bridle,
    disk,
    tail,
    trim: setup.trim,
  }
}

pub fn Flight.seconds(self) -> F64 { F64(@ticks) * tick }

pub fn Flight.seconds_aloft(self) -> Int {
  claim result * 300 <= @ticks_aloft < (result + 1) * 300

  @ticks_aloft / ticks_a_second
}

pub fn Flight.airflow(self) -> Airflow {
  claim identical(result.passing, @air.wind_at(@disk.position) - @disk.velocity)
  claim identical(result.angle, sail.angle_to_paper(result.passing, @disk.back))

  Airflow(@air.wind_at(@disk.position), @disk)
}

pub fn Flight.is_stalled(self) -> Bool {
  claim result == (@status == :flying and @airflow().angle.abs() > 28.0)

  @status == :flying and @airflow().is_stalled()
}

pub fn Flight.holdup(self) -> Holdup? {
  claim (result is none) == (@reel.ticks_waited < 2 * 300)
  claim if result is some(why) {
    (why == :stall) == @is_stalled() and (why == :held) == (@status == :held)
  }

  @reel.holdup(@status, @is_stalled())
}

pub fn Flight.pull_of(self, leg: Leg) -> Pull {
  claim identical(result, @bridle.cord(leg).pull(@disk.bead_at(leg.anchor), @line.knot()))

  @bridle.pull(leg, @disk, @line.knot())
}

pub fn Flight.offers(self, pace: Pace) -> Bool {
  claim result == match pace {
    :stand => true
    :walk => @status != :down
    :run => @status != :down and not @runner.is_out_of_breath
  }

  pace == :stand or (@status != :down and @runner.can_take(pace))
}

pub fn Flight.choose_pace(edit self, pace: Pace) {
  claim @runner.pace == if old @offers(pace) { pace } else { old @runner.pace }
  claim identical(self, Flight { ..old self, runner: @runner })
  claim @runner.breath == old @runner.breath and @runner.speed == old @runner.speed

  if @offers(pace) { @runner.choose(pace) }
}

pub fn Flight.start_gust(edit self) {
  claim latest_gust(self)
    == if old @air.offers_gust() { some(@ticks) } else { latest_gust(old self) }
  claim identical(self, Flight { ..old self, air: @air })

  @air.start_gust()
}

// Moves everything on by one tick.
pub fn Flight.advance(edit self, setup: Setup, reach: Reach) {
  claim flight_claims.kite_is_held_then_flies_then_is_down(old self, self)
  claim flight_claims.reel_turns_only_as_it_may(old self, self, setup)
  claim flight_claims.wanted_line_comes_or_waits(old self, self, setup)
  claim flight_claims.wind_ignores_the_flyer(old self, self, setup)
  claim flight_claims.flyer_does_as_asked(old self, self, reach)
  claim flight_claims.kite_feels_only_its_forces(old self, self, setup)
  claim flight_claims.line_feels_the_opposite(old self, self)

  @work_reel(setup)
  @retrim(setup.trim)
  @air.advance(setup.wind)
  @runner.advance()
  @hand = hand.moved(@hand, @runner.footing(), reach, @line.pull_at_hand().force)

  var (load, flutter) = @surroundings()
  var on_knot = Vector {}
  for leg in Leg.all {
    force = @pull_of(leg).force
    load.add(force, @disk.arm_to(leg.anchor))
    on_knot -= force
  }

  load.add(@tail.advance(@disk, flutter, @air), @disk.arm_to(tail_root))
  @line.advance(@hand, on_knot, @air)
  @move_kite(load)
  @ticks += 1
}

fn Flight.work_reel(edit self, setup: Setup) {
  claim flight_claims.reel_turns_only_as_it_may(old self, self, setup)
  claim flight_claims.wanted_line_comes_or_waits(old self, self, setup)
  claim identical(self, Flight { ..old self, reel: @reel, line: @line })
  claim identical(@line.knot(), old @line.knot())
  claim any end in (old @line.in_air)[..2] { identical(@line.pull_at_hand(), end.pull) }

  conditions = Conditions { status: @status, airflow: @airflow(), trim: @trim, wind: setup.wind }
  @reel.advance(edit @line, setup.lengths, @hand, conditions)
}

fn Flight.retrim(edit self, trim: Trim) {
  claim identical(self, Flight { ..old self, trim, air: @air, bridle: @bridle, tail: @tail })

  // Left alone, a dance takes half a minute to grow. A puff shows at once how a new trim behaves.
  if trim != @trim { @air.start_puff() }
  @trim = trim
  @bridle.slide_toward(trim.knot)
  @tail.trim_to(trim.tail, @disk)
}

// The load of the air or the grass on the kite, and the airspeed that makes its tail flutter.
fn Flight.surroundings(self) -> (Load, F64) {
  if @status == :down { return (grass_load(@disk), 0.0) }
  airflow = @airflow()
  (airflow.load_on(@disk, @trim.bow), airflow.passing.length())
}

// The friend lets it go, or it moves under `load` and may come down.
fn Flight.move_kite(edit self, load: Load) {
  match @status {
    :held => if @line.pull_at_kite().tension > release_pull { @status = :flying }
    :flying => {
      @disk.advance(load)
      if lowest_height(@disk) <= 0.0 {
        @status = :down
        @runner.choose(:stand)
      } else {
        @ticks_aloft += 1
      }
    }
    :down => {
      @disk.advance(load)
      snag(edit @disk)
    }
  }
}
