import test_tabs
import ../helpers { Twin, frames_to_slack_cords, wild }

with test_tabs

fn profile_of(twin: Twin) -> Profile { Profile.of(twin.frame("#bridle"), twin.outing.flight) }

fn knot_in(twin: Twin) -> Point {
  flight = twin.outing.flight
  profile_of(twin).project(flight.disk.point_at(flight.line.knot().position - flight.disk.position))
}

test "the close-up draws a cord straight and dark just when it pulls" {
  set_time_limit(2m)
  var twin = Twin(wild), lone_slack_cords = Set<Leg>()
  for frames in frames_to_slack_cords {
    twin.fly(frames)
    slack = Leg.all.filter(leg => twin.outing.flight.pull_of(leg).tension == 0.0)
    (profile, knot) = (profile_of(twin), knot_in(twin))
    expect Leg.all.filter(
      leg => not twin.shows_taut_cord("#bridle", profile.project(leg.anchor), knot)
    ) == slack
    if slack is [leg] { lone_slack_cords.add(leg) }
  }

  expect lone_slack_cords.size == 3
}

test "a slack cord is still drawn, pale and drooping" {
  set_time_limit(2m)
  var twin = Twin(wild)
  twin.fly(14)
  expect twin.outing.flight.pull_of(:lower).tension == 0.0

  // The sky is paler than 150 everywhere, and ink is darker than 90.
  (anchor, knot) = (profile_of(twin).project(Leg.lower.anchor), knot_in(twin))
  middle = (anchor + knot) / 2.0
  droop = Point { x: 0.08, y: 0.08 } * (knot.x - anchor.x).hypot(knot.y - anchor.y)
  expect 90 < twin.color_at("#bridle", middle + droop).r < 150
  expect twin.color_at("#bridle", middle).r > 150
}

// Whether there's any red in the air behind the paper, along some rows just below its nose.
fn shows_eddies(twin: Twin) -> Bool {
  profile = profile_of(twin)
  nose = profile.project(Vector { y: disk.radius })
  bow = F64(twin.setup.trim.bow) / 100.0
  rim = List.filled_by(360, degrees => {
    (sine, cosine) = (F64(degrees).to_radians().sin(), F64(degrees).to_radians().cos())
    profile.project(Vector { x: 2.0 * sine, y: 2.0 * cosine, z: bow * sine * sine })
  })

  right_edge = twin.frame("#bridle").width.to_int_clamped()
  for y in [nose.y + 6.0, nose.y + 12.0, nose.y + 18.0] {
    paper_edge = rim.filter(point => point.y < y + 3.0).map(point => point.x).max()
      else panic("the nose is higher")
    for x in paper_edge.to_int_clamped() + 4..right_edge {
      color = twin.color_at("#bridle", Point { x: F64(x), y })
      if color.r > color.b + 20 { return true }
    }
  }

  false
}

test "eddies come with a stall, and go when it ends" {
  set_time_limit(2m)
  var twin = Twin(wild)
  for (frames, is_stalled) in [(47, false), (2, true), (18, false)] {
    twin.fly(frames)
    expect twin.outing.flight.is_stalled() == is_stalled
    expect shows_eddies(twin) == is_stalled
  }
}

test "a kite with the air on its back isn't cut off by the top of the close-up" {
  set_time_limit(2m)
  var twin = Twin(wild)
  twin.fly(27)
  expect twin.outing.flight.airflow().angle < -20.0

  // The paper's border is red. The line may leave the picture, but it's bluish, as the sky is.
  for x in 1..twin.frame("#bridle").width.to_int_clamped() - 1 by 2 {
    color = twin.color_at("#bridle", Point { x: F64(x), y: 1.0 })
    expect color.r < color.b + 20
  }
}

// Whether the picture is green, and not blue, on all four sides of the paper.
fn shows_grass(twin: Twin) -> Bool {
  sides = [(150.0, 3.0), (3.0, 50.0), (290.0, 50.0), (150.0, 150.0)]
  sides.all(((x, y)) => {
    color = twin.color_at("#bridle", Point { x, y })
    color.g > color.r and color.g > color.b + 30
  })
}

test "a kite that's down lies on grass, and one that's held or flying doesn't" {
  set_time_limit(2m)
  var twin = Twin(Setup { wind: :still })
  twin.launch_by_hand()
  twin.fly(30)
  expect not shows_grass(twin) and profile_of(twin).tilt.to_degrees().is_near(60.0, 1e-9)
  twin.go(:walk, 20)
  expect twin.outing.flight.status == :flying and not shows_grass(twin)
  twin.fly(50)
  expect twin.outing.flight.status == :down and shows_grass(twin)
}
