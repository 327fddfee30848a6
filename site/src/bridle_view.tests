import test_tabs { BrowserTab, css, wait }
import ./helpers { figure_in, is_paused, open_field, open_paused, open_steady, text_of }

with test_tabs

test "dragging in the close-up slides the knot, as far as the bridle allows, until it's let go" {
  tab = open_field()
  tab.point_at(css("#bridle"), 90.0, 120.0)
  tab.pointer_down()
  tab.point_at(css("#bridle"), 110.0, 120.0)
  expect tab.value("Bridle knot") == "10"
  tab.point_at(css("#bridle"), 5.0, 120.0)
  expect tab.value("Bridle knot") == "-20"
  tab.pointer_up()
  tab.point_at(css("#bridle"), 200.0, 120.0)
  expect tab.value("Bridle knot") == "-20"
}

test "a click or a tap leaves the knot, and a drag counts from its start even after overshooting" {
  tab = open_field()
  tab.type("Bridle knot", "-5")
  tab.click(css("#bridle"))
  expect tab.value("Bridle knot") == "-5"
  tab.tap(css("#bridle"))
  expect tab.value("Bridle knot") == "-5"

  tab.point_at(css("#bridle"), 90.0, 120.0)
  tab.pointer_down()
  tab.point_at(css("#bridle"), 250.0, 120.0)
  expect tab.is_visible("20 cm toward the tail")
  tab.point_at(css("#bridle"), 100.0, 120.0)
  tab.pointer_up()
  expect tab.is_visible("at the middle mark")
  expect text_of(tab, ".presets [aria-pressed=true]") == "Climber"
}

test "the three cords share the kite's pull, and the lower one has the least" {
  tab = open_steady()
  expect tab.texts(css(".legs dt")) == ["Left cord", "Right cord", "Lower cord"]
  [left, right, lower] = [1, 2, 3].map(n => figure_in(tab, ".legs div:nth-child({n}) dd"))
    else panic("there are three cords")
  expect (left - right).abs() <= 3 and lower < left

  // The cords spread by about 25 degrees, so together they pull a little more than the line.
  expect 1.05 < F64(left + right + lower) / F64(figure_in(tab, "#at-kite")) < 1.3
}

test "a nodding kite's lower cord goes slack and taut by turns" {
  tab = open_field()
  tab.click("Nodder")
  wait(12s)
  var slack_times = 0
  for _ in 0..20 {
    wait(200ms)
    if tab.texts(css(".legs dd"))[2] == "slack" { slack_times += 1 }
  }

  expect 2 <= slack_times <= 18
}

test "the close-up tilts the kite by the angle that the gauge gives" {
  tab = open_field()
  tab.type("Bridle knot", "20")
  wait(12s)
  tilt = F64(figure_in(tab, "#angle")).to_radians()
  box = tab.bounding_box(css("#bridle"))

  // Seen from the pivot, this spot in the red border is 2.93 m aft and 1.96 m up before the tilt.
  scale = box.height / 5.0
  x = box.width / 2.0 + scale * (2.93 * tilt.cos() + 1.96 * tilt.sin() - 1.4)
  y = 0.64 * box.height + scale * (2.93 * tilt.sin() - 1.96 * tilt.cos())
  color = tab.color_at(css("#bridle"), x, y)
  expect tilt > 0.6 and color.r > 170 and color.g < 100
}

test "a second finger that touches the close-up doesn't drop the knot" {
  tab = open_field()
  tab.finger_down(css("#bridle"), 90.0, 120.0)
  tab.finger_down(css("#bridle"), 200.0, 50.0, finger: 2)
  tab.finger_up(finger: 2)
  tab.finger_move(css("#bridle"), 110.0, 120.0)
  expect tab.value("Bridle knot") == "10"
}

test "scrolling a phone's page from the close-up leaves the knot where it was" {
  tab = open_field()
  tab.resize(390, 800)
  tab.finger_down(css("#bridle"), 90.0, 60.0)
  tab.finger_move(css("#bridle"), 110.0, 0.0)
  tab.finger_up()
  expect tab.value("Bridle knot") == "0"
}

test "only the first finger slides the knot, and only if its drag is finished" {
  set_time_limit(3m)
  tab = open_field()
  tab.type("Bridle knot", "-5")
  tab.finger_down(css("#bridle"), 90.0, 120.0)
  tab.finger_move(css("#bridle"), 110.0, 120.0)
  stray = each("rests", "slides", "lifts")
  tab.finger_down(css("#bridle"), 200.0, 50.0, finger: 2)
  if stray == "slides" { tab.finger_move(css("#bridle"), 160.0, 50.0, finger: 2) }
  if stray == "lifts" { tab.finger_up(finger: 2) }
  expect tab.value("Bridle knot") == "5"

  tab.finger_move(css("#bridle"), 120.0, 120.0)
  expect tab.value("Bridle knot") == "10"
  is_finished = each(true, false)
  if is_finished { tab.finger_up() } else { tab.cancel_touch() }
  expect tab.value("Bridle knot") == if is_finished { "10" } else { "-5" }
}

fn caption_in(tab: BrowserTab) -> Text { text_of(tab, ".closeup figcaption") }

test "in a pause, the caption says to unpause just while the chosen trim isn't the flying one" {
  tab = open_paused()
  tab.click("Fresh")
  tab.type("Line to let out", "30")
  expect caption_in(tab) == "Drag the gold knot"

  tab.click("Dragon")
  wait(1s)
  expect caption_in(tab) == "Unpause to see the new trim"
  expect is_paused(tab)
  tab.click("Light")
  expect caption_in(tab) == "Unpause to see the new trim"
  tab.click("Climber")
  expect caption_in(tab) == "Drag the gold knot"

  tab.click("Dragon")
  tab.click("Pause")
  expect caption_in(tab) == "Drag the gold knot" and tab.value("Tail") == "16"

  // Now the dragon is the flying trim.
  wait(1s)
  tab.click("Pause")
  expect caption_in(tab) == "Drag the gold knot"
  tab.click("Climber")
  expect caption_in(tab) == "Unpause to see the new trim"
}

test "dragging the gold knot or bowing the spars in a pause says to unpause too" {
  tab = open_paused()
  if each(true, false) {
    tab.point_at(css("#bridle"), 90.0, 120.0)
    tab.pointer_down()
    tab.point_at(css("#bridle"), 92.0, 120.0)
  } else {
    tab.type("Bow of the spars", "6")
  }

  expect caption_in(tab) == "Unpause to see the new trim"
}

test "a nudge that's too short to tell from a scroll slides the knot when the finger lifts" {
  tab = open_field()
  tab.finger_down(css("#bridle"), 90.0, 120.0)
  tab.finger_move(css("#bridle"), 96.0, 120.0)
  tab.finger_up()
  expect tab.value("Bridle knot") == "3"
}
