import test_tabs { css, wait }
import ./helpers { Twin, figure_in }
import ./paint/camera { Point }
import ./rules/flight { Setup }
import ./rules/grip { Grip }
import ./rules/hand { Reach }

with test_tabs

// `toward` is the way of a drag on the screen.
table Move | key: Str | toward: Point             | reach: Reach {
  pull     | "down"   | Point { x: 0.0, y: 1.0 }  | Reach(pull: 1.0)
  slack    | "up"     | Point { x: 0.0, y: -1.0 } | Reach(pull: -0.6)
  left     | "left"   | Point { x: -1.0, y: 0.0 } | Reach(step: -1.0)
  right    | "right"  | Point { x: 1.0, y: 0.0 }  | Reach(step: 1.0)
}

// The kite is downwind, which is to the right in the picture.
table is_rightward(move: Move) -> Bool {
  :slack or :right => true
  :pull or :left   => false
}

fn hand_across(twin: Twin) -> F64 { twin.lens().project(twin.outing.flight.hand.position).x }

// The tab shows the twin's pull, and the flyer's bare forearm ends where the twin's hand is.
fn is_in_step(twin: Twin) -> Bool {
  flight = twin.outing.flight
  skin = twin.color_at("#sky", twin.lens().project(flight.hand.position))
  (skin.r, skin.g, skin.b) == (227, 176, 131)
    and F64(figure_in(twin.tab, "#at-hand")) == flight.line.pull_at_hand().tension.round()
}

test "each arrow and each drag moves the flyer its own way, until it's let go" {
  set_time_limit(3m)
  var twin = Twin(Setup {})
  tab = twin.tab
  is_drag = each(false, true)
  twin.fly(10)
  for move in Move.all {
    start = hand_across(twin)
    if is_drag {
      tab.point_at(css("#sky"), 600.0, 300.0)
      tab.pointer_down()
      tab.point_at(css("#sky"), 600.0 + 120.0 * move.toward.x, 300.0 + 120.0 * move.toward.y)
    } else {
      tab.key_down(move.key)
    }

    twin.fly(4, reach: move.reach)
    expect is_in_step(twin)
    shift = hand_across(twin) - start
    expect shift.abs() > 20.0 and (shift > 0.0) == is_rightward(move)

    if is_drag { tab.pointer_up() } else { tab.key_up(move.key) }
    twin.fly(6)
    expect is_in_step(twin)
  }
}

test "the browser's own shortcuts and the right button leave the line alone" {
  set_time_limit(2m)
  var twin = Twin(Setup {})
  for keys in ["ctrl+down", "alt+up", "meta+space"] { twin.tab.press(keys) }
  twin.tab.right_click(css("#sky"))
  expect twin.tab.attribute("Pause", "aria-pressed") == "true"
  twin.fly(3)
  expect is_in_step(twin)
}

// The pull at the hand after a tug and four frames, each of which moves the flight on by 0.1 s.
fn pull_late_in_a_tug(frames_a_second: Int) -> Int {
  tab = Twin(Setup {}).tab
  tab.set_frame_rate(frames_a_second)
  wait(1s)
  tab.press_in("Tug", "enter")
  wait(4s / frames_a_second)
  tab.press_in("Pause", "enter")
  wait(200ms)
  pull = figure_in(tab, "#at-hand")
  tab.close()
  pull
}

test "a tug is as long at two frames a second as at ten" {
  set_time_limit(2m)
  expect pull_late_in_a_tug(2) == pull_late_in_a_tug(10)
}

test "at any frame rate, a tug begins and ends by the flight's clock, even if Space is held" {
  set_time_limit(3m)
  frames_a_second = each(1, 4, 10, 20)
  var twin = Twin(Setup {}), held = Grip()
  tab = twin.tab
  tab.set_frame_rate(frames_a_second)
  wait(1s)
  tab.key_down("space")
  held.tug()

  seconds = min(1.0 / F64(frames_a_second), 0.1)
  for frame in 0..14 {
    if frame == 3 { tab.key_repeat("space") }
    wait(1s / frames_a_second)
    twin.outing.advance_by(seconds, Setup {}, held.reach())
    held.pass_time(seconds)
  }

  tab.click("Pause")
  wait(200ms)
  pull = twin.outing.flight.line.pull_at_hand().tension
  expect F64(figure_in(tab, "#at-hand")) == pull.round()
}
