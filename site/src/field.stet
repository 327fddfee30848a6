// The state of the page: what the flyer has chosen, and the flight that follows from it.
import ./paint/camera { Camera }
import ./rules/air { Wind }
import ./rules/flight { Flight, Setup }
import ./rules/grip { Grip, Key }
import ./rules/line { fewest_in_air, total_lengths }
import ./rules/mood { Mood }
import ./rules/outing { Outing, longest_frame }
import ./rules/reading { Reading }
import ./rules/runner { Pace }
import ./rules/trim { Trim, deepest_bow, longest_slide, longest_tail }

const slow_motion = 0.25

pub var setup = Setup {}
pub var outing = Outing(Setup {})
pub var camera = Camera(Outing(Setup {}))
pub var grip = Grip()
pub var is_slow = false

// Someone who has asked for less motion starts the flight themselves.
pub var is_paused = Window.matches_media("(prefers-reduced-motion: reduce)")

// The pictures show the flight, which takes up a new trim only as it moves on.
pub live is_trim_unseen = @is_paused and @setup.trim != @outing.flight.trim

pub live pace = @outing.flight.runner.pace
pub live offered_paces = Pace.all.filter(choice => @outing.flight.offers(choice))
pub live offers_gust = @outing.flight.air.offers_gust()
pub live breath = @outing.flight.runner.breath_figure()
pub live is_out_of_breath = @outing.flight.runner.is_out_of_breath
pub live seconds_aloft = @outing.flight.seconds_aloft()
pub live best_windless = @outing.best_windless()

// These follow the flight a few times a second, since nobody can read what changes in every frame.
pub var reading = Reading.of(Flight(Setup {}))
pub var mood = Mood.launched

task fly {
  run while not @is_paused

  var last_frame = await Window.next_frame()
  loop {
    now = await Window.next_frame()
    gap = (now - last_frame) / 1000.0 * (if @is_slow { slow_motion } else { 1.0 })
    seconds = min(gap, longest_frame)
    last_frame = now
    @outing.advance_by(seconds, @setup, @grip.reach())
    @grip.pass_time(seconds)
    @camera.follow(@outing, seconds)
  }
}

task take_readings {
  loop {
    await sleep(200ms)
    @reading = Reading.of(@outing.flight)
  }
}

task judge_mood {
  restart on @outing.flight.status

  loop {
    @mood = Mood.of(@outing)
    await sleep(1s)
  }
}

// A key or a button that's let go in another window is never reported.
task let_go_on_leaving {
  loop {
    await Window.wait_for(["blur"])
    @grip = Grip()
  }
}

pub fn set_trim(chosen: Trim) { @setup.trim = chosen }
pub fn set_knot(knot: Int) { @setup.trim.knot = knot.clamp(-longest_slide, longest_slide) }
pub fn set_bow(bow: Int) { @setup.trim.bow = bow.clamp(0, deepest_bow) }
pub fn set_tail(ribbons: Int) { @setup.trim.tail = ribbons.clamp(0, longest_tail) }
pub fn set_lengths(lengths: Int) { @setup.lengths = lengths.clamp(fewest_in_air, total_lengths) }

pub fn set_wind(wind: Wind) {
  @setup.wind = wind
  @outing.note_wind(wind)
}

pub fn set_pace(chosen: Pace) {
  if not @outing.flight.offers(chosen) { return }
  @outing.choose_pace(chosen)
  if chosen != :stand { @is_paused = false }
}

pub fn start_gust() {
  if not @offers_gust { return }
  @outing.start_gust()
  @is_paused = false
}

pub fn toggle_slow() { @is_slow = not @is_slow }
pub fn toggle_paused() { @is_paused = not @is_paused }

pub fn launch_again() {
  @outing.launch_again(@setup)

  // The flyer is back where they began, and no frame may be drawn from where they had run to.
  @camera.follow(@outing, 0.0)
  @is_paused = false
}

pub fn launch_by_hand() {
  @outing.launch_by_hand(@setup)
  @camera = Camera(@outing)
  @reading = Reading.of(@outing.flight)

  // What's left of a tug, as from before a pause, would pull the kite out of the friend's hands.
  @grip = Grip()
  @is_paused = false
}

// Taking hold of the line, in any way, ends a pause.
pub fn tug() {
  @grip.tug()
  @is_paused = false
}

pub fn hold_key(key: Key) {
  @grip.hold_key(key)
  @is_paused = false
}

pub fn release_key(key: Key) { @grip.release_key(key) }

pub fn press(event: PointerEvent) {
  if event.button != 0 { return }
  @grip.press(event.id, (event.x, event.y))
  @is_paused = false
}

pub fn move(event: PointerEvent) { @grip.move(event.id, (event.x, event.y)) }
pub fn lift(event: PointerEvent) { @grip.lift(event.id) }
pub fn cancel(event: PointerEvent) { @grip.cancel(event.id) }
