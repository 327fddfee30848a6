// These read the picture back. To know where to look, they fly the same flight without a page.
import test_tabs { BrowserTab, TestColor, becomes_true, css, role, wait }
import ./helpers {
  Twin, frames_to_slack_cords, is_paused, is_pressed, open_field, open_touch_screen, wild,
}
import ./paint/camera { Camera, Frame, Lens, Point, rightward }
import ./paint/pen { scatter }
import ./rules/bridle { Leg }
import ./rules/flight { Setup }
import ./rules/hand { Reach }
import ./rules/outing { Outing }
import ./rules/runner { Pace }
import ./rules/trim { Preset }
import ./rules/vector { Vector }

with test_tabs

// Other twins have a sharp screen, so these also check the picture on an ordinary one.
fn twin_after(seconds: Int, setup: Setup = Setup {}) -> Twin {
  var twin = Twin(setup, pixel_ratio: 1.0)
  twin.fly(seconds * 10)
  twin
}

// Whether any pixel within eight to the left or right of `point` matches.
fn has_near(tab: BrowserTab, point: Point, matches: fn(TestColor) -> Bool) -> Bool {
  for offset in -8..=8 {
    if matches(tab.color_at(css("#sky"), point.x + F64(offset), point.y)) { return true }
  }

  false
}

fn is_red(color: TestColor) -> Bool { color.r > 200 and color.g < 120 and color.b < 100 }
fn is_gold(color: TestColor) -> Bool { color.r > 190 and color.g > 170 and color.b < 130 }
fn is_ink(color: TestColor) -> Bool { color.r < 90 and color.g < 110 and color.b < 125 }

test "the kite is drawn where it is, and its line sags" {
  twin = twin_after(18)
  (tab, flight, lens) = (twin.tab, twin.outing.flight, twin.lens())
  expect has_near(tab, lens.project(flight.disk.position), color => is_red(color))
  expect not has_near(
    tab,
    lens.project(flight.disk.position + Vector { x: 6.0 }),
    color => is_red(color),
  )

  straight = (lens.project(flight.hand.position) + lens.project(flight.line.knot().position)) / 2.0
  expect has_near(tab, lens.project(flight.line.in_air[9].far_end.position), color => is_ink(color))
  expect not has_near(tab, straight, color => is_ink(color))
}

test "over the field too, a cord is straight and dark just when it pulls" {
  set_time_limit(2m)
  var twin = Twin(wild), lone_slack_cords = Set<Leg>()
  for frames in frames_to_slack_cords {
    twin.fly(frames)
    (flight, lens) = (twin.outing.flight, twin.lens())
    knot = lens.project(flight.line.knot().position)
    slack = Leg.all.filter(leg => flight.pull_of(leg).tension == 0.0)
    drawn_slack = Leg.all.filter(leg => {
      not twin.shows_taut_cord("#sky", lens.project(flight.disk.bead_at(leg.anchor).position), knot)
    })

    expect drawn_slack == slack
    if slack is [leg] { lone_slack_cords.add(leg) }
  }

  expect lone_slack_cords.size == 3
}

test "a tug lights the bottom of the line first, and the top later" {
  twin = twin_after(18)
  (tab, flight, lens) = (twin.tab, twin.outing.flight, twin.lens())
  low = lens.project(flight.line.in_air[4].far_end.position)
  high = lens.project(flight.line.in_air[15].far_end.position)
  expect not has_near(tab, low, color => is_gold(color))

  tab.click("Slow")
  tab.click("Tug")
  wait(500ms)
  expect has_near(tab, low, color => is_gold(color))
    and not has_near(tab, high, color => is_gold(color))
  wait(600ms)
  expect has_near(tab, high, color => is_gold(color))
}

test "a dancer leaves a pale path behind it" {
  twin = twin_after(25, setup: Setup { trim: Preset.dancer.trim })
  (tab, outing, lens) = (twin.tab, twin.outing, twin.lens())
  turn = outing.history[120..300].min_by(sample => sample.position.x) else panic("it has a history")
  expect has_near(tab, lens.project(turn.position), color => color.r > 190 and color.b > 190)
}

test "the path is red where the kite was stalled" {
  twin = twin_after(8, setup: Setup { wind: :still })
  (tab, outing, lens) = (twin.tab, twin.outing, twin.lens())
  earlier = outing.recent(3)[0]
  expect earlier.is_stalled
    and has_near(tab, lens.project(earlier.position), color => is_red(color))
}

test "a long tail is drawn down to its last ribbon" {
  twin = twin_after(6, setup: Setup { trim: Preset.dragon.trim })
  (tab, outing, lens) = (twin.tab, twin.outing, twin.lens())
  ribbons = outing.flight.tail.ribbons
  last_ribbon = lens.project((ribbons[14].position + ribbons[15].position) / 2.0)
  expect has_near(tab, last_ribbon, color => color.r > 200)
  expect not has_near(tab, last_ribbon + Point { x: 0.0, y: 30.0 }, color => color.r > 200)
}

// Whether the flyer's coat shows where it is with no pull or step.
fn shows_flyer_at_rest(twin: Twin) -> Bool {
  coat = twin.outing.flight.runner.footing().position + Vector { x: -0.25, y: 1.1, z: -0.3 }
  has_near(twin.tab, twin.lens().project(coat), color => is_ink(color))
}

test "the flyer steps aside while an arrow is held, and back when it's let go or the tab is left" {
  var twin = twin_after(3)
  tab = twin.tab
  expect shows_flyer_at_rest(twin)
  tab.key_down("left")
  twin.fly(6, reach: Reach(step: -1.0))
  expect not shows_flyer_at_rest(twin)

  if each(true, false) {
    tab.key_up("left")
  } else {
    tab.hide()
    tab.show()
  }

  twin.fly(6)
  expect shows_flyer_at_rest(twin)
}

fn is_plum(color: TestColor) -> Bool { color.r > color.g + 50 and color.b > color.g + 30 }

// Whether the friend's coat shows beside the place where the kite was held.
fn shows_friend(twin: Twin) -> Bool {
  held_at = twin.outing.flight.held_at else panic("it was launched by hand")
  coat = Vector { x: held_at.x + 1.7, y: 1.1, z: held_at.z + 1.3 }
  has_near(twin.tab, twin.lens().project(coat), color => is_plum(color))
}

// The darker pixels along a row of the picture, as their distances from `start`.
fn marks_along(twin: Twin, start: Point, length: Int, darkest_green: Int) -> List<Int> {
  var marks = List<Int>()
  for offset in 0..length by 2 {
    color = twin.color_at("#sky", start + Point { x: F64(offset), y: 0.0 })
    if color.g < darkest_green { marks.push(offset) }
  }

  marks
}

fn legs_in(twin: Twin) -> List<Int> {
  hand = twin.outing.flight.hand.position
  shins = twin.lens().project(Vector { x: hand.x - 0.25, y: 0.4, z: hand.z - 0.45 })
  marks_along(twin, shins - Point { x: 30.0, y: 0.0 }, 60, 60)
}

test "the friend is drawn with the kite and then left behind, by legs that swing only on the move" {
  set_time_limit(2m)
  var twin = Twin(Setup { wind: :still })
  twin.launch_by_hand()
  twin.fly(80)
  expect shows_friend(twin)
  standing = legs_in(twin)
  twin.fly(3)
  expect not standing.is_empty() and legs_in(twin) == standing

  twin.go(:run, 50)
  expect shows_friend(twin)
  for pace in [Pace.run, Pace.walk] {
    var widths = List<Int>()
    for _ in 0..8 {
      twin.go(pace, 2)
      legs = legs_in(twin)
      widths.push(legs[legs.size - 1] - legs[0])
    }

    expect widths.any(width => width <= 10) and widths.any(width => width >= 18)
  }
}

test "after two minutes on the move, the flyer and the kite are in view over grass that streams by" {
  set_time_limit(5m)
  var twin = Twin(Setup { wind: :still, trim: Preset.nodder.trim })
  twin.tab.resize(390, 800)
  twin.launch_by_hand()
  twin.fly(30)
  twin.go(:run, 100)
  for _ in 0..30 {
    twin.go(:walk, 20)
    twin.go(:run, 20)
  }

  (flight, lens) = (twin.outing.flight, twin.lens())
  expect flight.status == :flying and flight.runner.gone > 400.0

  // At this size the spars darken all of the painted sun.
  expect has_near(twin.tab, lens.project(flight.disk.position), color => color.r / 2 > color.g)
  expect shows_flyer_at_rest(twin)

  // This row is left of the flyer. Bare ground there is paler than 170.
  row = Point { x: 0.0, y: lens.horizon + 16.0 }
  tufts = marks_along(twin, row, 90, 160)
  twin.fly(3)
  expect 0 < tufts.size < 30 and marks_along(twin, row, 90, 160) != tufts
}

test "Gust is next to Tug, and no tool covers a control, the words or the kite as it comes" {
  set_time_limit(2m)
  (width, height) = each((390, 800), (1280, 800))
  tab = open_field()
  tab.click("Still")
  tab.resize(width, height)
  expect becomes_true(30s, () => tab.is_visible("Launch again"))
  (gust, tug) = (tab.bounding_box("Gust"), tab.bounding_box("Tug"))
  others = tab.bounding_boxes(css("button, header, .footing, .gauges, aside"))
  expect others.filter(box => box.overlaps(gust)) == [gust]
  expect gust.x + gust.width < F64(width) and (gust.x - tug.x).hypot(gust.y - tug.y) < 100.0

  (tools, sky) = (tab.bounding_box(css(".toolbar")), tab.bounding_box(css("#sky")))
  var outing = Outing(Setup {})
  var camera = Camera(outing)
  for frame in 0..900 {
    if frame >= 600 { outing.start_gust() }
    outing.advance_by(0.1, Setup {}, Reach())
    camera.follow(outing, 0.1)
    lens = camera.lens(Frame { width: sky.width, height: sky.height })
    expect lens.project(outing.flight.disk.position + rightward * 2.0).x < tools.x
  }
}

// The green in every third pixel along a row of the picture.
fn greens_along(twin: Twin, y: F64) -> List<Int> {
  List.filled_by(60, i => twin.color_at("#sky", Point { x: 20.0 + 3.0 * F64(i), y }).g)
}

// How many of the first twenty specks show at the places where this much wind would have left them.
fn specks_after(twin: Twin, meters: F64) -> Int {
  lens = twin.lens()
  places = List.filled_by(20, i => {
    journey = (scatter(i, 1) + meters / 60.0).floor_mod(1.0)
    y = 4.0 + 34.0 * scatter(i, 3) + 0.6 * (18.0 * journey + F64(i)).sin()
    Vector { x: 44.0 * scatter(i, 2) - 32.0, y, z: 60.0 * journey - 15.0 }
  })

  // The edge of a cloud is brighter than just one of its sides.
  places.filter(place => lens.shows(place)).map(place => lens.project(place)).count(point => {
    reds = [-4.0, 0.0, 4.0].map(x => twin.color_at("#sky", point + Point { x, y: 0.0 }).r)
    reds[1] > max(reds[0], reds[2]) + 20
  })
}

test "in still air, a gust bends the grass while it lasts, and carries the specks downwind" {
  set_time_limit(3m)
  var twin = Twin(Setup { wind: :still })
  twin.launch_by_hand()
  twin.fly(10)
  row = twin.lens().horizon + 22.0
  standing = greens_along(twin, row)

  // Half a sine wave of 3 m a second, over 6 s, carries the air 11.46 m.
  expect specks_after(twin, 0.0) >= 5 and specks_after(twin, 11.46) == 0
  twin.tab.press("g")
  twin.outing.start_gust()
  twin.fly(30)
  expect greens_along(twin, row) != standing
  twin.fly(35)
  expect greens_along(twin, row) == standing
  expect specks_after(twin, 11.46) >= 5 and specks_after(twin, 0.0) == 0
}

// Unlike `tap`, this doesn't scroll, and touches whatever is on top.
fn tap_middle_of(tab: BrowserTab, button: Str) {
  box = tab.bounding_box(button)
  tab.finger_down(css("main"), box.x + box.width / 2.0, box.y + box.height / 2.0)
  tab.finger_up()
}

test "on a phone that's held sideways, a tap on Pause pauses and one on Hum turns it on" {
  set_time_limit(2m)
  (width, height) = each((915, 412), (932, 430), (915, 356), (844, 390))
  tab = open_touch_screen(width, height)
  for button in ["Pause", "Hum"] { tap_middle_of(tab, button) }
  expect is_paused(tab) and is_pressed(tab, "Hum")
}

// These have both sides of each size at which the layout changes.
const window_widths = [340, 383, 384, 671, 672, 844, 895, 896, 1023, 1024, 1151, 1152, 1920]
const window_heights = [340, 412, 479, 480, 527, 528, 800]

test "in any window from 340 pixels each way, every button in the sky is whole and uncovered" {
  set_time_limit(5m)
  tab = if each(true, false) { open_touch_screen(1280, 800) } else { open_field() }
  tab.click("Still")
  expect becomes_true(30s, () => tab.is_visible("Launch again"))
  var hidden = List<(Int, Int)>()
  for width in window_widths {
    for height in window_heights {
      tab.resize(width, height)
      if not shows_every_button(tab, F64(width), F64(height)) { hidden.push((width, height)) }
    }
  }

  expect hidden == []
}

fn shows_every_button(tab: BrowserTab, width: F64, height: F64) -> Bool {
  buttons = tab.bounding_boxes(css(".toolbar button, .launch"))
  parts = tab.bounding_boxes(css(".toolbar button, .launch, .footing, .gauges, aside"))
  buttons.size == 6 and buttons.all(box => {
    0.0 <= box.x <= width - box.width
      and 0.0 <= box.y <= height - box.height
      and parts.filter(part => part.overlaps(box)) == [box]
  })
}

// Unlike `hover`, this goes there whatever is on top.
fn point_at_middle_of(tab: BrowserTab, button: Str) {
  box = tab.bounding_box(button)
  tab.point_at(css("main"), box.x + box.width / 2.0, box.y + box.height / 2.0)
}

test "one click presses a button that another's tooltip was covering" {
  (width, height, from, to) =
    each((1280, 800, "Gust", "Pause"), (1280, 800, "Tug", "Slow"), (1024, 768, "Tug", "Gust"))
  tab = open_field()
  tab.resize(width, height)
  tab.hover(from)
  wait(500ms)
  expect tab.bounding_box(role(:tooltip)).overlaps(tab.bounding_box(to))
  point_at_middle_of(tab, to)
  wait(1s)
  tab.pointer_down()
  tab.pointer_up()
  expect if to == "Gust" { tab.is_disabled(to) } else { is_pressed(tab, to) }
}

const tool_labels: List<Text> = ["Tug", "Gust", "Slow", "Pause", "Hum"]

fn tips_of(tab: BrowserTab, control: Str) -> List<Text> {
  if tab.attribute(control, "data-tip") is some(tip) { [tip] } else { [] }
}

test "each tool has its tooltip, which lets the mouse through and gives way to any other control" {
  set_time_limit(5m)
  (width, height) = each((1280, 800), (1024, 768))
  is_by_keyboard = each(false, true)
  tab = open_field()
  tab.resize(width, height)
  tab.set_frame_rate(1)
  for tool in tool_labels {
    for control in tool_labels.filter(other => other != tool) + ["Nodder", "Tail", "Run"] {
      tab.focus(tool)
      if is_by_keyboard {
        for key in ["tab", "shift+tab"] { tab.press(key) }
      } else {
        tab.hover(tool)
      }

      wait(400ms)
      expect tab.count(role(:tooltip)) == 1 and tab.texts(role(:tooltip)) == tips_of(tab, tool)

      // This step fails if anything is in the way.
      tab.point_at(control, 20.0, 12.0)
      wait(400ms)
      expect tab.texts(role(:tooltip)) == tips_of(tab, control)
    }
  }
}
