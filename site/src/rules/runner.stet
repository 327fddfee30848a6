// The flyer's legs and lungs: how fast they're going upwind, and the breath that it costs.
import ./bead { Bead, tick }
import ./vector { Vector }

// Speed and breath are counted in sixtieths, so that every tick changes them by a whole number and
// no rounding can be played on. One sixtieth in each tick is 5 in each second.
const sixtieths = 60

const full_breath = 100 * sixtieths
const second_wind = 30 * sixtieths

// `speed` is in sixtieths of a meter a second, and `recovery` in sixtieths of breath for each tick.
pub table Pace | label: Str | letter: Str | speed: Int | recovery: Int {
  stand        | "Stand"    | "s"         | 0          | 2
  walk         | "Walk"     | "w"         | 90         | 1
  run          | "Run"      | "r"         | 300        | -1
}

// `gone` is the meters from where the flight began. `is_easing` is true while slowing from a run.
pub type Runner {
  pub readonly pace: Pace = :stand,
  pub readonly speed: Int = 0,
  pub readonly breath: Int = full_breath,
  pub readonly is_out_of_breath: Bool = false,
  pub readonly gone: F64 = 0.0,
  is_easing: Bool = false,
}
  claim 0 <= @breath <= 100 * 60 and 0 <= @speed <= 5 * 60
  claim if @pace == :run { not @is_out_of_breath }
  claim if @is_out_of_breath { @breath < 30 * 60 } else { @breath > 0 }

pub fn Runner.new() -> Runner {
  claim result.pace == :stand and result.speed == 0 and result.breath == 100 * 60

  Runner {}
}

pub fn Runner.can_take(self, pace: Pace) -> Bool { pace != :run or not @is_out_of_breath }

pub fn Runner.choose(edit self, pace: Pace) {
  claim @pace == if pace == :run and old @is_out_of_breath { old @pace } else { pace }

  // No press is worth any breath or speed by itself.
  claim identical(self, Runner { ..old self, pace: @pace })

  if @can_take(pace) { @pace = pace }
}

// Moves on by one tick.
pub fn Runner.advance(edit self) {
  claim @breath == match old @pace {
    :run => old @breath - 1
    :walk => min(old @breath + 1, 100 * 60)
    :stand => min(old @breath + 2, 100 * 60)
  }

  claim @is_out_of_breath == (@breath == 0 or (old @is_out_of_breath and @breath < 30 * 60))

  // So running never resumes by itself.
  claim @pace == if @breath == 0 { :walk } else { old @pace }

  // Speed goes toward the pace's, unless the flyer has yet to slow to a walk after easing off.
  claim @speed
    == if old @pace.speed < old @speed or (old @is_easing and old @speed > 90) {
      old @speed - 1
    } else {
      min(old @speed + 1, old @pace.speed)
    }

  // Going faster than a walk is kept up only by spending breath, and can't be made to last.
  claim if @speed > 90 and @speed >= old @speed { @breath == old @breath - 1 }
  claim if old @speed > 90 { 0 <= sprint_left(self) < sprint_left(old self) }

  // Breath comes back as soon as Run is let up. If Run could catch the flyer before they had
  // slowed, drumming on the keys would keep up full speed for nothing.
  @is_easing = @speed > Pace.walk.speed and (@is_easing or @pace != :run)
  @speed += if @is_easing { -1 } else { (@pace.speed - @speed).clamp(-1, 1) }
  @gone += @meters_a_second() * tick
  @breath = min(@breath + @pace.recovery, full_breath)
  if @breath == 0 {
    @pace = :walk
    @is_out_of_breath = true
  } else if @breath >= second_wind {
    @is_out_of_breath = false
  }
}

// The most ticks for which any presses could keep the flyer faster than a walk. Slowing from 5 m a
// second to 1.5 takes 210.
spec fn sprint_left(runner: Runner) -> Int {
  if runner.is_easing { runner.speed - 90 } else { runner.breath + 210 }
}

pub fn Runner.meters_a_second(self) -> F64 { F64(@speed) / F64(sixtieths) }

// The breath that the page shows, from 0 to 100.
pub fn Runner.breath_figure(self) -> Int {
  claim 0 <= result <= 100 and (result * 60 - @breath).abs() <= 30

  (@breath + sixtieths / 2) / sixtieths
}

// The spot on the grass that the flyer pulls and steps from.
pub fn Runner.footing(self) -> Bead {
  Bead { position: Vector { z: -@gone }, velocity: Vector { z: -@meters_a_second() } }
}
