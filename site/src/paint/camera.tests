import ../rules/flight { Setup }
import ../rules/hand { Reach }
import ../rules/runner { Pace }
import ../rules/trim { Preset, Trim }

test "higher is up, downwind is to the right, and further is smaller" {
  lens = Lens {
    frame: Frame { width: 800.0, height: 600.0 },
    distance: 20.0,
    focal: 1000.0,
    center: 300.0,
    horizon: 500.0,
  }

  expect lens.project(Vector { y: 3.9 }) == Point { x: 300.0, y: 400.0 }
  expect lens.project(Vector { z: 10.0 }).x > 300.0
  expect lens.scale_at(forward * 20.0).is_near(25.0, 1e-9)
}

fn is_in_frame(lens: Lens, place: Vector) -> Bool {
  point = lens.project(place)
  0.0 < point.x < lens.frame.width and 0.0 < point.y < lens.frame.height
}

const frames = [
  Frame { width: 1200.0, height: 600.0 },
  Frame { width: 390.0, height: 450.0 },
  Frame { width: 390.0, height: 400.0 },
]

// Flies on by some seconds with the camera following, which has to keep both in every frame.
fn film(edit outing: Outing, edit camera: Camera, seconds: F64, setup: Setup) {
  outing.advance_by(seconds, setup, Reach())
  camera.follow(outing, seconds)
  for frame in frames {
    expect is_in_frame(camera.lens(frame), outing.flight.disk.position)
    expect is_in_frame(camera.lens(frame), outing.flight.hand.position)
  }
}

test "the flyer and the kite stay in the frame, on a wide screen or a tall one" {
  setup = each(
    Setup { trim: Trim { bow: 50, tail: 0 } },
    Setup { trim: Trim { bow: 40 }, lengths: 10 },
    Setup { trim: Trim { knot: 18 }, lengths: 40, wind: :fresh },
    Setup { lengths: 10, wind: :still },
  )
  var outing = Outing(Setup {})
  var camera = Camera(outing)
  for _ in 0..1200 { film(edit outing, edit camera, 0.05, setup) }
}

type Tenths = Int where 0 <= it <= 60

test "they stay in the frame at any pace, after a launch by hand" (
  setup: Setup,
  paces: List<(Pace, Tenths)>,
) {
  set_time_limit(5m)
  var outing = Outing(Setup {})
  outing.launch_by_hand(setup)
  var camera = Camera(outing)
  for (pace, tenths) in [(Pace.run, Tenths(60))] + paces {
    outing.choose_pace(pace)
    for _ in 0..tenths { film(edit outing, edit camera, 0.1, setup) }
  }
}

test "they stay in the frame through gust after gust, at any pace" (setup: Setup, pace: Pace) {
  set_time_limit(5m)
  var outing = Outing(setup)
  var camera = Camera(outing)
  outing.choose_pace(pace)
  for _ in 0..200 {
    outing.start_gust()
    film(edit outing, edit camera, 0.1, setup)
  }
}

test "a path that trails away behind a runner doesn't shrink the view" {
  frame = Frame { width: 390.0, height: 400.0 }
  var outing = Outing(Setup {})
  for _ in 0..200 { outing.advance_by(0.1, Setup {}, Reach()) }
  standing = Camera(outing).lens(frame)

  // Running in still air is much like standing in a steady wind.
  outing.choose_pace(:run)
  for _ in 0..190 { outing.advance_by(0.1, Setup { wind: :still }, Reach()) }
  expect (outing.history[0].position - outing.flight.disk.position).length() > 50.0
  expect Camera(outing).lens(frame).focal > 0.9 * standing.focal
}
