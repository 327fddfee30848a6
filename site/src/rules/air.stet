// The wind over the field.
import math { pi }
import ./bead { tick, ticks_a_second }
import ./vector { Vector }

pub table Wind | label: Str | speed: F64 {
  still        | "Still"    | 0.0
  light        | "Light"    | 3.8
  steady       | "Steady"   | 5.0
  fresh        | "Fresh"    | 6.8
}

// The wind has its full speed from this height up, and three quarters of it at the ground.
const clear_height = 12.0

// The seconds in which the air makes most of a change to another wind.
const settling_time = 1.5

// A puff comes from the side, at this share of the wind's speed. The next can't follow too soon.
const puff_strength = 0.4
const puff_seconds = 2.5
const seconds_between_puffs = 7.0

// A gust that's called up adds this many meters a second at its peak, whatever the wind. It's
// timed in ticks, so that no rounding can bring the next one early.
const gust_peak = 3.0
const gust_ticks = 6 * ticks_a_second
const ticks_between_gusts = 10 * ticks_a_second

// `speed` is the wind's before any wavering, puff or gust. `ticks_since_gust` is none until a gust
// is called up. `traveled` is the meters that the air has gone downwind.
pub type Air {
  pub readonly speed: F64,
  seconds: F64 = 0.0,
  last_puff: F64? = none,
  pub readonly ticks_since_gust: Size? = none,
  pub readonly aloft: Vector,
  pub readonly traveled: F64 = 0.0,
}

pub fn Air.new(wind: Wind) -> Air { Air { speed: wind.speed, aloft: wavering(wind.speed, 0.0) } }

pub fn Air.advance(edit self, wind: Wind) {
  claim if old @speed == 0.0 and wind == :still { @speed == 0.0 }
  claim @ticks_since_gust
    == if (old @ticks_since_gust) is some(ticks) { some(ticks + 1) } else { none }

  // A gust is added to the wind that's there, straight downwind. With none, nothing is added.
  claim identical(@aloft, match @ticks_since_gust {
    some(ticks) => Vector { ..@without_gust(), z: @without_gust().z + gust_speed(ticks) }
    none => @without_gust()
  })

  @seconds += tick
  @speed += (wind.speed - @speed) * tick / settling_time
  @aloft = wavering(@speed, @seconds) + Vector { x: @speed * @puff_share() }
  if @ticks_since_gust is some(ticks) {
    @ticks_since_gust = ticks + 1
    @aloft.z += gust_speed(ticks + 1)
  }

  @traveled += @aloft.z * tick
}

spec fn Air.without_gust(self) -> Vector {
  wavering(@speed, @seconds) + Vector { x: @speed * @puff_share() }
}

pub fn Air.start_puff(edit self) {
  if @last_puff is some(start) and @seconds - start < seconds_between_puffs { return }
  @last_puff = @seconds
}

fn Air.puff_share(self) -> F64 {
  age = @seconds - (@last_puff else return 0.0)
  if age < puff_seconds { puff_strength * (pi * age / puff_seconds).sin() } else { 0.0 }
}

pub fn Air.offers_gust(self) -> Bool {
  claim result == not (@ticks_since_gust is some(ticks) and ticks < 10 * 300)

  (@ticks_since_gust else return true) >= ticks_between_gusts
}

pub fn Air.start_gust(edit self) {
  claim identical(
    self,
    if old @offers_gust() { Air { ..old self, ticks_since_gust: 0 } } else { old self },
  )

  if @offers_gust() { @ticks_since_gust = 0 }
}

// Half a sine wave.
fn gust_speed(ticks: Size) -> F64 {
  claim if ticks >= 6 * 300 { result == 0.0 }

  if ticks < gust_ticks { gust_peak * (pi * F64(ticks) / F64(gust_ticks)).sin() } else { 0.0 }
}

pub fn Air.wind_at(self, place: Vector) -> Vector {
  @aloft * (0.75 + 0.25 * (place.y / clear_height).clamp(0.0, 1.0))
}

// Slow waves that never fall into step stand in for chance, so the same flight can be flown twice.
fn wavering(speed: F64, seconds: F64) -> Vector {
  swell = 0.07 * (0.53 * seconds).sin() + 0.04 * (1.31 * seconds + 1.0).sin()
  veer = 0.04 * (0.37 * seconds + 2.0).sin() + 0.02 * (0.97 * seconds).sin()
  Vector { x: veer, z: 1.0 } * (speed * (1.0 + swell))
}

test "the wind is weaker near the ground, and dies away gradually" {
  var air = Air(:steady)
  expect air.wind_at(Vector { y: 30.0 }).z.is_near(5.0, 0.6)
  expect air.wind_at(Vector {}) == air.wind_at(Vector { y: 30.0 }) * 0.75
  for _ in 0..300 { air.advance(:still) }
  expect 2.0 < air.aloft.length() < 3.0
  for _ in 0..3000 { air.advance(:still) }
  expect air.aloft.length() < 0.01
}

test "a puff swells and passes, and asking again doesn't prolong it" {
  var air = Air(:steady), crosswinds = List<F64>()
  for _ in 0..1500 {
    air.start_puff()
    air.advance(:steady)
    crosswinds.push(air.aloft.x)
  }

  expect crosswinds[375].is_near(2.0, 0.3) and crosswinds[750..].all(speed => speed.abs() < 0.3)
}

test "puffs come no more often than every seven seconds" {
  var air = Air(:steady), starts = List<F64>()
  for _ in 0..4500 {
    was_puffing = air.puff_share() > 0.0
    air.start_puff()
    air.advance(:steady)
    if air.puff_share() > 0.0 and not was_puffing { starts.push(air.seconds.round()) }
  }

  expect starts == [0.0, 7.0, 14.0]
}

test "a gust adds half a sine wave to any wind, straight downwind, and less near the ground" {
  wind = each(Wind.all)
  var plain = Air(wind), gusty = Air(wind)
  gusty.start_gust()
  for ticks in 0..3600 {
    seconds = F64(ticks) / 300.0
    expected = if seconds < 6.0 { 3.0 * (30.0 * seconds).to_radians().sin() } else { 0.0 }
    for (y, share) in [(0.0, 0.75), (6.0, 0.875), (12.0, 1.0), (40.0, 1.0)] {
      extra = gusty.wind_at(Vector { y }) - plain.wind_at(Vector { y })
      expect extra.x == 0.0 and extra.y == 0.0 and extra.z.is_near(expected * share, 1e-9)
    }

    plain.advance(wind)
    gusty.advance(wind)
  }

  // What the wind carries has gone further by the area under that wave.
  expect (gusty.traveled - plain.traveled).is_near(36.0 / pi, 1e-3)
}

test "asking for a gust in every tick gives one every ten seconds, and none is cut short" {
  var air = Air(:still), peaks = List<Int>()
  for ticks in 1..=9000 {
    air.start_gust()
    air.advance(:still)
    if air.aloft.z == 3.0 { peaks.push(ticks) }
  }

  expect peaks == [3 * 300, 13 * 300, 23 * 300]
}
