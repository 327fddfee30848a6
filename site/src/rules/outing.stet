// A flight on the page's clock, with a memory of its last few seconds and of the afternoon's best.
import ./air { Wind }
import ./bead { tick, ticks_a_second }
import ./flight { Flight, Setup }
import ./hand { Reach }
import ./runner { Pace, Runner }
import ./vector { Vector }

pub const samples_a_second = 30
pub const most_samples = 12 * samples_a_second
const ticks_a_sample = 10

// A hidden tab gets no frames, so a gap that's longer than this many seconds is cut short.
pub const longest_frame = 0.1

// `pitch` is how far the nose is raised above level, in degrees. `flyer` is where the flyer then
// was.
pub data Sample {
  position: Vector,
  flyer: Vector,
  pitch: F64,
  pull_at_hand: F64,
  pull_at_kite: F64,
  is_stalled: Bool,
}

// `history` has the oldest sample first. `spare_seconds` is what was too little for another tick.
// `is_windless` says that this flight was launched by hand, and that only Still has been chosen
// since, with no gust.
pub type Outing {
  pub readonly flight: Flight,
  pub readonly history: List<Sample> = [],
  spare_seconds: F64 = 0.0,
  is_windless: Bool = false,
  best_ticks: Size = 0,
}
  claim @history.size <= most_samples

  // The record never falls, and a flight that can add to it has no gust, and no breeze left over
  // from before.
  claim every method { @best_ticks >= old @best_ticks }
  claim if @is_windless {
    @flight.air.speed == 0.0
      and @flight.air.ticks_since_gust is none
      and @flight.ticks_aloft <= @best_ticks
  }

pub fn Outing.new(setup: Setup) -> Outing { Outing { flight: Flight(setup) } }

pub fn Outing.launch_again(edit self, setup: Setup) {
  claim not @is_windless and @best_ticks == old @best_ticks
  claim @flight.status == :flying
    and @flight.ticks_aloft == 0
    and identical(@flight.runner, Runner())
  claim @flight.air.ticks_since_gust is none

  @start_over(Flight(setup))
}

pub fn Outing.launch_by_hand(edit self, setup: Setup) {
  claim @is_windless == (setup.wind == :still) and @best_ticks == old @best_ticks
  claim @flight.status == :held and @flight.ticks_aloft == 0 and identical(@flight.runner, Runner())
  claim @flight.air.ticks_since_gust is none

  @start_over(Flight.held(setup))
  @is_windless = setup.wind == :still
}

// Only the record outlasts a launch.
fn Outing.start_over(edit self, take flight: Flight) {
  self = Outing { flight, best_ticks: @best_ticks }
}

pub fn Outing.choose_pace(edit self, pace: Pace) { @flight.choose_pace(pace) }

// A gust is real wind, so it ends a windless flight as a breeze does.
pub fn Outing.start_gust(edit self) {
  claim not @is_windless and @best_ticks == old @best_ticks
  claim if old @flight.air.offers_gust() {
    @flight.air.ticks_since_gust == 0
  } else {
    identical(self, old self)
  }

  @is_windless = false
  @flight.start_gust()
}

// Call this whenever a wind is chosen, since no tick will see one that comes and goes in a pause.
pub fn Outing.note_wind(edit self, wind: Wind) {
  claim identical(self, Outing { ..old self, is_windless: old @is_windless and wind == :still })

  if wind != :still { @is_windless = false }
}

// In whole seconds.
pub fn Outing.best_windless(self) -> Int? {
  claim match result {
    some(seconds) => @best_ticks > 0 and seconds * 300 <= @best_ticks < (seconds + 1) * 300
    none => @best_ticks == 0
  }

  if @best_ticks > 0 { @best_ticks / ticks_a_second } else { none }
}

// Takes whole ticks only, so that the flight is the same at any frame rate.
pub fn Outing.advance_by(edit self, seconds: F64, setup: Setup, reach: Reach) {
  @spare_seconds += seconds.clamp(0.0, longest_frame)
  while @spare_seconds >= tick {
    @spare_seconds -= tick
    @take_tick(setup, reach)
    if @flight.ticks % ticks_a_sample == 0 { @remember() }
  }
}

fn Outing.take_tick(edit self, setup: Setup, reach: Reach) {
  claim @is_windless == (old @is_windless and setup.wind == :still)
  claim @best_ticks
    == if @is_windless { max(old @best_ticks, @flight.ticks_aloft) } else { old @best_ticks }

  // The record gains a tick at a time, and never one that was held, down, in a breeze or after a
  // gust.
  claim if @best_ticks != old @best_ticks {
    @best_ticks == old @best_ticks + 1
      and old @flight.status == :flying
      and @flight.status == :flying
      and @flight.air.speed == 0.0
      and @flight.air.ticks_since_gust is none
  }

  @note_wind(setup.wind)
  @flight.advance(setup, reach)
  if @is_windless { @best_ticks = max(@best_ticks, @flight.ticks_aloft) }
}

fn Outing.remember(edit self) {
  // The path and the chart are drawn from this sample.
  claim @history.last() is some(newest)
    and identical(newest.position, @flight.disk.position)
    and identical(newest.pull_at_hand, @flight.line.pull_at_hand().tension)
    and identical(newest.pull_at_kite, @flight.line.pull_at_kite().tension)
    and newest.is_stalled == @flight.is_stalled()

  if @history.size == most_samples { _ = @history.remove(0) }
  @history.push(Sample {
    position: @flight.disk.position,
    flyer: @flight.runner.footing().position,
    pitch: @flight.disk.nose.y.clamp(-1.0, 1.0).asin().to_degrees(),
    pull_at_hand: @flight.line.pull_at_hand().tension,
    pull_at_kite: @flight.line.pull_at_kite().tension,
    is_stalled: @flight.is_stalled(),
  })
}

// The samples of the last few seconds, or as many as there are.
pub fn Outing.recent(self, seconds: Size) -> [Sample] {
  @history[max(@history.size - seconds * samples_a_second, 0)..]
}

test "the flight is the same at 20 frames a second as at 144" {
  var slow = Outing(Setup {}), fast = Outing(Setup {})
  for _ in 0..20 * 15 { slow.advance_by(1.0 / 20.0, Setup {}, Reach()) }
  for _ in 0..144 * 15 { fast.advance_by(1.0 / 144.0, Setup {}, Reach()) }
  slow.advance_by(tick / 2.0, Setup {}, Reach())
  fast.advance_by(tick / 2.0, Setup {}, Reach())
  expect slow.flight.ticks == 4500 and slow.history == fast.history
  expect slow.history.size == 360 and slow.recent(2).size == 60
  expect slow.recent(1)[29].position == slow.flight.disk.position
}

test "a long gap between frames counts as a short one" {
  var outing = Outing(Setup {})
  outing.advance_by(3600.0, Setup {}, Reach())
  expect 29 <= outing.flight.ticks <= 30
}
