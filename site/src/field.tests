import test_tabs { BrowserTab, becomes_true, css, wait }
import ./helpers {
  Twin, figure_in, hardest_pull, is_paused, mood_in, open_field, open_paused, text_of,
}
import ./paint/camera { Point }
import ./rules/flight { Setup }
import ./rules/grip { Grip }
import ./rules/hand { Reach }

with test_tabs

// `toward` is the way of a drag on the screen.
table Move | key: Str | toward: Point             | reach: Reach {
  pull     | "down"   | Point { x: 0.0, y: 1.0 }  | Reach(pull: 1.0)
  slack    | "up"     | Point { x: 0.0, y: -1.0 } | Reach(pull: -0.6)
  left     | "left"   | Point { x: -1.0, y: 0.0 } | Reach(step: -1.0)
  right    | "right"  | Point { x: 1.0, y: 0.0 }  | Reach(step: 1.0)
}

// The kite is downwind, which is to the right in the picture.
table is_rightward(move: Move) -> Bool {
  :slack or :right => true
  :pull or :left   => false
}

fn hand_across(twin: Twin) -> F64 { twin.lens().project(twin.outing.flight.hand.position).x }

// The tab shows the twin's pull, and the flyer's bare forearm ends where the twin's hand is.
fn is_in_step(twin: Twin) -> Bool {
  flight = twin.outing.flight
  skin = twin.color_at("#sky", twin.lens().project(flight.hand.position))
  (skin.r, skin.g, skin.b) == (227, 176, 131)
    and F64(figure_in(twin.tab, "#at-hand")) == flight.line.pull_at_hand().tension.round()
}

test "each arrow and each drag moves the flyer its own way, until it's let go" {
  set_time_limit(3m)
  var twin = Twin(Setup {})
  tab = twin.tab
  is_drag = each(false, true)
  twin.fly(10)
  for move in Move.all {
    start = hand_across(twin)
    if is_drag {
      tab.point_at(css("#sky"), 600.0, 300.0)
      tab.pointer_down()
      tab.point_at(css("#sky"), 600.0 + 120.0 * move.toward.x, 300.0 + 120.0 * move.toward.y)
    } else {
      tab.key_down(move.key)
    }

    twin.fly(4, reach: move.reach)
    expect is_in_step(twin)
    shift = hand_across(twin) - start
    expect shift.abs() > 20.0 and (shift > 0.0) == is_rightward(move)

    if is_drag { tab.pointer_up() } else { tab.key_up(move.key) }
    twin.fly(6)
    expect is_in_step(twin)
  }
}

test "the browser's own shortcuts and the right button leave the line alone" {
  set_time_limit(2m)
  var twin = Twin(Setup {})
  for keys in ["ctrl+down", "alt+up", "meta+space"] { twin.tab.press(keys) }
  twin.tab.right_click(css("#sky"))
  expect is_paused(twin.tab)
  twin.fly(3)
  expect is_in_step(twin)
}

// The pull at the hand after a tug and four frames, each of which moves the flight on by 0.1 s.
fn pull_late_in_a_tug(frames_a_second: Int) -> Int {
  tab = open_paused()
  tab.set_frame_rate(frames_a_second)
  wait(1s)
  tab.press_in("Tug", "enter")
  wait(4s / frames_a_second)
  tab.press_in("Pause", "enter")
  wait(200ms)
  pull = figure_in(tab, "#at-hand")
  tab.close()
  pull
}

test "a tug is as long at two frames a second as at ten" {
  set_time_limit(2m)
  expect pull_late_in_a_tug(2) == pull_late_in_a_tug(10)
}

test "at any frame rate, a tug begins and ends by the flight's clock, even if Space is held" {
  set_time_limit(3m)
  frames_a_second = each(1, 4, 10, 20)
  var twin = Twin(Setup {}), held = Grip()
  tab = twin.tab
  tab.set_frame_rate(frames_a_second)
  wait(1s)
  tab.key_down("space")
  held.tug()

  seconds = min(1.0 / F64(frames_a_second), 0.1)
  for frame in 0..14 {
    if frame == 3 { tab.key_repeat("space") }
    wait(1s / frames_a_second)
    twin.outing.advance_by(seconds, Setup {}, held.reach())
    held.pass_time(seconds)
  }

  tab.click("Pause")
  wait(200ms)
  pull = twin.outing.flight.line.pull_at_hand().tension
  expect F64(figure_in(tab, "#at-hand")) == pull.round()
}

fn chosen_wind(tab: BrowserTab) -> Text { text_of(tab, ".winds [aria-pressed=true]") }

test "Gust pulls a steady climber past 130 N, and leaves it high in the wind that was chosen" {
  set_time_limit(3m)
  tab = open_field()
  wait(20s)
  has_gust = each(true, false)
  if has_gust { tab.click("Gust") }
  hardest = hardest_pull(tab, seconds: 6)
  expect if has_gust { hardest > 130 } else { hardest < 90 }
  wait(54s)
  expect figure_in(tab, "#height") > 20 and chosen_wind(tab) == "Steady"
}

test "G lifts a dancer that's stalled low in a light wind" {
  set_time_limit(3m)
  tab = open_field()
  wait(20s)
  for button in ["Dancer", "Light"] { tab.click(button) }
  wait(20s)
  expect mood_in(tab) == "Stalled" and figure_in(tab, "#height") == 5
  has_gust = each(true, false)
  if has_gust { tab.press("g") }
  wait(7s)
  expect if has_gust { figure_in(tab, "#height") > 20 } else { figure_in(tab, "#height") < 5 }
}

test "G works whichever control has the focus, in any wind, and leaves the browser its own" {
  tab = open_field()
  tab.press("ctrl+g")
  for (control, key, wind) in [
    ("Bridle knot", "g", "Still"), ("Pause", "shift+g", "Light"), ("Dancer", "g", "Steady"),
    ("Gust", "g", "Fresh"),
  ] {
    tab.click(wind)
    expect not tab.is_disabled("Gust")
    tab.press_in(control, key)
    expect tab.is_disabled("Gust") and chosen_wind(tab) == wind
    tab.click("Launch by hand")
  }
}

test "a G that's held down on a slider gives one gust, and a new press gives the next" {
  set_time_limit(2m)
  tab = open_field()
  tab.press_in("Bow of the spars", "tab")
  expect tab.is_focused("Tail")
  tab.key_down("g")
  for (pause, is_disabled) in [(9s, true), (1200ms, false), (1800ms, false)] {
    wait(pause)
    tab.key_repeat("g")
    expect tab.is_disabled("Gust") == is_disabled
  }

  tab.key_up("g")
  tab.press("g")
  expect tab.is_disabled("Gust") and tab.value("Tail") == "5"
}

test "a gust ends a pause, and the wait for the next goes by the flight's clock" {
  set_time_limit(3m)
  tab = open_field()
  tab.click("Pause")
  if each(true, false) { tab.press("g") } else { tab.click("Gust") }
  expect not is_paused(tab) and tab.is_disabled("Gust")
  tab.click("Slow")
  wait(20s)
  tab.click("Pause")
  wait(30s)
  tab.press("g")
  expect is_paused(tab) and tab.is_disabled("Gust")

  // Nor does a click go through the disabled button, to tug at the sky behind it.
  box = tab.bounding_box("Gust")
  tab.point_at(css(".stage"), box.x + 20.0, box.y + 15.0)
  tab.pointer_down()
  tab.pointer_up()
  expect is_paused(tab)

  for button in ["Pause", "Slow"] { tab.click(button) }
  wait(4s)
  expect tab.is_disabled("Gust")
  wait(2s)
  expect not tab.is_disabled("Gust")
}

test "the keys still work once Gust has been disabled while it had the focus" {
  set_time_limit(2m)
  tab = open_field()
  tab.click("Launch by hand")
  tab.press_in("Gust", "enter")
  wait(3s)
  expect mood_in(tab) == "Ready"
  tab.press(each("space", "r"))
  wait(1500ms)
  expect mood_in(tab) == "Up it goes"
}

test "either launch puts Gust back on offer, and a friend holds on through one" {
  set_time_limit(2m)
  tab = open_field()
  tab.click("Gust")
  wait(2s)
  tab.click("Launch by hand")
  expect not tab.is_disabled("Gust")
  wait(3s)
  tab.click("Gust")
  wait(10s)
  expect mood_in(tab) == "Ready" and text_of(tab, "#height") == "3 m"

  for button in ["Still", "Tug"] { tab.click(button) }
  expect becomes_true(40s, () => tab.is_visible("Launch again"))
  tab.click("Gust")
  expect tab.is_disabled("Gust")
  tab.click("Launch again")
  expect not tab.is_disabled("Gust")
}

test "Best windless stands still from the press of Gust" {
  set_time_limit(2m)
  tab = open_field()
  for button in ["Still", "Launch by hand", "Run"] { tab.click(button) }
  wait(5s)
  tab.click("Gust")
  wait(8s)
  expect tab.texts(css(".times dd")) == ["12 s", "4 s"]
}
