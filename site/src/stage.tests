// These read the picture back. To know where to look, they fly the same flight without a page.
import test_tabs { BrowserTab, TestColor, css, wait }
import ./helpers { Twin, open_field, open_steady, wild }
import ./paint/camera { Camera, Frame, Lens, Point }
import ./rules/bridle { Leg }
import ./rules/flight { Setup }
import ./rules/hand { Reach }
import ./rules/outing { Outing }
import ./rules/trim { Preset }
import ./rules/vector { Vector }

with test_tabs

fn flown_like(tab: BrowserTab, setup: Setup, seconds: Int) -> (Outing, Lens) {
  var outing = Outing(Setup {})
  var camera = Camera(outing)
  for _ in 0..seconds * 10 {
    outing.advance_by(0.1, setup, Reach())
    camera.follow(outing, 0.1)
  }

  box = tab.bounding_box(css("#sky"))
  (outing, camera.lens(Frame { width: box.width, height: box.height }))
}

// Whether any pixel within eight to the left or right of `point` matches.
fn has_near(tab: BrowserTab, point: Point, matches: fn(TestColor) -> Bool) -> Bool {
  for offset in -8..=8 {
    if matches(tab.color_at(css("#sky"), point.x + F64(offset), point.y)) { return true }
  }

  false
}

fn is_red(color: TestColor) -> Bool { color.r > 200 and color.g < 120 and color.b < 100 }
fn is_gold(color: TestColor) -> Bool { color.r > 190 and color.g > 170 and color.b < 130 }
fn is_ink(color: TestColor) -> Bool { color.r < 90 and color.g < 110 and color.b < 125 }

test "the kite is drawn where it is, and its line sags" {
  tab = open_steady()
  (outing, lens) = flown_like(tab, Setup {}, 18)
  flight = outing.flight
  expect has_near(tab, lens.project(flight.disk.position), color => is_red(color))
  expect not has_near(
    tab,
    lens.project(flight.disk.position + Vector { x: 6.0 }),
    color => is_red(color),
  )

  straight = (lens.project(flight.hand.position) + lens.project(flight.line.knot().position)) / 2.0
  expect has_near(tab, lens.project(flight.line.in_air[9].far_end.position), color => is_ink(color))
  expect not has_near(tab, straight, color => is_ink(color))
}

test "over the field too, a cord is straight and dark just when it pulls" {
  set_time_limit(2m)
  var twin = Twin(wild), lone_slack_cords = Set<Leg>()
  for frames in [10, 4, 7, 6, 9, 7] {
    twin.fly(frames)
    (flight, lens) = (twin.outing.flight, twin.lens())
    knot = lens.project(flight.line.knot().position)
    slack = Leg.all.filter(leg => flight.pull_of(leg).tension == 0.0)
    drawn_slack = Leg.all.filter(leg => {
      not twin.shows_taut_cord("#sky", lens.project(flight.disk.bead_at(leg.anchor).position), knot)
    })

    expect drawn_slack == slack
    if slack is [leg] { lone_slack_cords.add(leg) }
  }

  expect lone_slack_cords.size == 3
}

test "a tug lights the bottom of the line first, and the top later" {
  tab = open_steady()
  (outing, lens) = flown_like(tab, Setup {}, 18)
  low = lens.project(outing.flight.line.in_air[4].far_end.position)
  high = lens.project(outing.flight.line.in_air[15].far_end.position)
  expect not has_near(tab, low, color => is_gold(color))

  tab.click("Slow")
  tab.click("Tug")
  wait(500ms)
  expect has_near(tab, low, color => is_gold(color))
    and not has_near(tab, high, color => is_gold(color))
  wait(600ms)
  expect has_near(tab, high, color => is_gold(color))
}

test "a dancer leaves a pale path behind it" {
  tab = open_field()
  tab.click("Dancer")
  wait(25s)
  (outing, lens) = flown_like(tab, Setup { trim: Preset.dancer.trim }, 25)
  turn = outing.history[120..300].min_by(sample => sample.position.x) else panic("it has a history")
  expect has_near(tab, lens.project(turn.position), color => color.r > 190 and color.b > 190)
}

test "the path is red where the kite was stalled" {
  tab = open_field()
  tab.click("Still")
  wait(8s)
  (outing, lens) = flown_like(tab, Setup { wind: :still }, 8)
  earlier = outing.recent(3)[0]
  expect earlier.is_stalled
    and has_near(tab, lens.project(earlier.position), color => is_red(color))
}

test "a long tail is drawn down to its last ribbon" {
  tab = open_field()
  tab.click("Dragon")
  wait(6s)
  (outing, lens) = flown_like(tab, Setup { trim: Preset.dragon.trim }, 6)
  ribbons = outing.flight.tail.ribbons

  // The ribbon itself is looked for, since a frame's delay would move its paper bow out of the row.
  last_ribbon = lens.project((ribbons[14].position + ribbons[15].position) / 2.0)
  expect has_near(tab, last_ribbon, color => color.r > 200)
  expect not has_near(tab, last_ribbon + Point { x: 0.0, y: 30.0 }, color => color.r > 200)
}

test "the flyer steps aside while an arrow is held, and back when it's let go or the tab is left" {
  tab = open_field()
  wait(3s)
  (_, lens) = flown_like(tab, Setup {}, 3)
  coat = lens.project(Vector { x: -0.25, y: 1.1, z: -0.3 })
  expect has_near(tab, coat, color => is_ink(color))
  tab.key_down("left")
  wait(600ms)
  expect not has_near(tab, coat, color => is_ink(color))

  if each(true, false) {
    tab.key_up("left")
  } else {
    tab.hide()
    tab.show()
  }

  wait(600ms)
  (_, later) = flown_like(tab, Setup {}, 4)
  expect has_near(tab, later.project(Vector { x: -0.25, y: 1.1, z: -0.3 }), color => is_ink(color))
}
