import test_tabs { BrowserTab, TestColor, css, open_blank_tab, open_tab, wait }
import ./paint/camera { Camera, Frame, Lens, Point }
import ./rules/flight { Setup }
import ./rules/hand { Reach }
import ./rules/outing { Outing }
import ./rules/runner { Pace }
import ./rules/trim { Trim }

// In its first five seconds this kite gets the air on its back, slackens each cord, and stalls.
pub const wild = Setup { trim: Trim { knot: -20, bow: 50, tail: 0 }, wind: :fresh }

// The frames from one look at the wild kite's cords to the next. At these moments the slack cords
// are none, the lower, both upper ones, the lower with the air on the kite's back, the right and
// the left. So a picture that confuses any two cords is caught.
//
// If the flight is retuned, fly `wild` in steps of 0.1 s and print which legs have no tension. Then
// choose a moment with none slack, one with two, and one for each cord by itself.
pub const frames_to_slack_cords = [10, 4, 7, 6, 9, 7]

// Ten frames a second is the fewest at which the flight keeps up with the clock.
pub fn open_field() -> BrowserTab {
  tab = open_tab("/")
  tab.resize(1280, 800)
  tab.set_frame_rate(10)
  tab
}

pub fn open_touch_screen(width: Int, height: Int) -> BrowserTab {
  tab = open_blank_tab()
  tab.add_touch_screen()
  tab.visit("/")
  tab.resize(width, height)
  tab.set_frame_rate(10)
  tab
}

// A tab whose flight hasn't begun, since it opens paused for someone who asks for less motion.
pub fn open_paused() -> BrowserTab {
  tab = open_blank_tab()
  tab.set_reduced_motion(true)
  tab.visit("/")
  tab.resize(1280, 800)
  tab.set_frame_rate(10)
  tab
}

// A tab whose kite has finished climbing.
pub fn open_steady() -> BrowserTab {
  tab = open_field()
  wait(18s)
  tab
}

pub fn text_of(tab: BrowserTab, selector: Str) -> Text {
  [text] = tab.texts(css(selector)) else panic("{selector} should match one element")
  text
}

// The number that a gauge begins with.
pub fn figure_in(tab: BrowserTab, selector: Str) -> Int {
  (digits, _) = text_of(tab, selector).replace("°", " ").cut(' ')
  digits.to_int() else panic("{selector} shows no number")
}

pub fn mood_in(tab: BrowserTab) -> Text { text_of(tab, ".mood strong") }

pub fn advice_in(tab: BrowserTab) -> Text { text_of(tab, ".mood span") }

pub fn holdup_in(tab: BrowserTab) -> Text { tab.texts(css("#holdup")).join("") }

pub fn pace_in(tab: BrowserTab) -> Text { text_of(tab, ".paces [aria-pressed=true]") }

pub fn is_pressed(tab: BrowserTab, button: Str) -> Bool {
  state = tab.attribute(button, "aria-pressed")
  expect state == "true" or state == "false"
  state == "true"
}

pub fn is_paused(tab: BrowserTab) -> Bool { is_pressed(tab, "Pause") }

// The hardest pull that the hand's gauge shows in the next few seconds, while any key that's held
// down repeats. The wind alone keeps a steady climber's under 105 N.
pub fn hardest_pull(tab: BrowserTab, seconds: Int = 1, held_key: Str? = none) -> Int {
  var hardest = 0
  for _ in 0..seconds * 5 {
    wait(200ms)
    if held_key is some(key) { tab.key_repeat(key) }
    hardest = max(hardest, figure_in(tab, "#at-hand"))
  }

  hardest
}

// A paused tab, and the same flight flown beside it, which says just what the tab should show.
pub data Twin { tab: BrowserTab, setup: Setup, outing: Outing, camera: Camera }

pub fn Twin.new(setup: Setup, pixel_ratio: F64 = 2.0) -> Twin {
  tab = open_paused()
  tab.resize(1280, 800, pixel_ratio: pixel_ratio)
  tab.type("Bridle knot", "{setup.trim.knot}")
  tab.type("Bow of the spars", "{setup.trim.bow}")
  tab.type("Tail", "{setup.trim.tail}")
  tab.type("Line to let out", "{setup.lengths}")
  tab.click(setup.wind.label)
  outing = Outing(Setup {})
  Twin { tab, setup, outing, camera: Camera(outing) }
}

// Flies both on by some tenths of a second. `reach` is what the tab's keys or pointer should mean.
pub fn Twin.fly(edit self, frames: Int, reach: Reach = Reach()) {
  // The keyboard leaves the pointer free for a drag, which will already have ended the pause.
  if is_paused(@tab) { @tab.press_in("Pause", "enter") }
  wait(100ms * frames)
  @tab.press_in("Pause", "enter")

  // The gauges need a moment to catch up.
  wait(200ms)

  for _ in 0..frames {
    @outing.advance_by(0.1, @setup, reach)
    @camera.follow(@outing, 0.1)
  }
}

pub fn Twin.launch_by_hand(edit self) {
  @tab.click("Launch by hand")
  @outing.launch_by_hand(@setup)
  @camera = Camera(@outing)
}

pub fn Twin.go(edit self, pace: Pace, frames: Int) {
  @tab.click(pace.label)
  @outing.choose_pace(pace)
  @fly(frames)
}

pub fn Twin.frame(self, canvas: Str) -> Frame {
  box = @tab.bounding_box(css(canvas))
  Frame { width: box.width, height: box.height }
}

pub fn Twin.lens(self) -> Lens { @camera.lens(@frame("#sky")) }

pub fn Twin.color_at(self, canvas: Str, point: Point) -> TestColor {
  @tab.color_at(css(canvas), point.x, point.y)
}

// Whether a straight, dark cord joins the two points. Other things may cross its way, so this looks
// in several places.
pub fn Twin.shows_taut_cord(self, canvas: Str, from: Point, to: Point) -> Bool {
  [0.2, 0.35, 0.5, 0.65].all(share => {
    color = @color_at(canvas, from + (to - from) * share)
    color.r < 90 and color.g < 90 and color.b < 100
  })
}
