// The kite from the side, turned so that the air that passes it always runs from left to right. Its
// tilt in this picture is therefore its angle to that air, however it's diving or banking.
import browser
import ../rules/bridle { Leg, middle_mark }
import ../rules/disk
import ../rules/flight { Flight, Setup }
import ../rules/hand { Reach }
import ../rules/runner { Pace }
import ../rules/tail { tail_root }
import ../rules/vector { Vector }
import ./camera { Frame, Point }
import ./kite
import ./pen { Pen, gold, ink, scatter }
import ./streamlines

// The picture is usually this many meters tall.
const meters_shown = 5.0

// The pixels that are kept clear at each edge, which is room for the knot's dot.
const margin = 9.0

// The kite swings about the bridle's middle mark, which is drawn at `pivot`. `tilt` is in radians.
data Profile { pivot: Point, scale: F64, tilt: F64 }

fn Profile.new(frame: Frame, degrees: F64) -> Profile {
  scale = frame.height / meters_shown
  pivot = Point { x: frame.width / 2.0 - 1.4 * scale, y: 0.64 * frame.height }
  Profile { pivot, scale, tilt: degrees.to_radians() }
}

// A held kite may have no air passing it, so it's shown as it's held.
fn tilt_of(flight: Flight) -> F64 {
  match flight.status {
    :held => flight.disk.nose.y.asin().to_degrees()
    :flying => flight.airflow().angle
    :down => 0.0
  }
}

// The usual view, which backs away and slides just enough to hold the paper and the knot.
fn Profile.of(frame: Frame, flight: Flight) -> Profile {
  usual = Profile(frame, tilt_of(flight))
  points = kite.bowed_rim(flight.trim.bow).map(point => usual.project(point))

  // These are the corners of a box round the kite, measured from the pivot.
  var least = place_in(usual, flight, flight.line.knot().position) - usual.pivot
  var most = least
  for point in points {
    offset = point - usual.pivot
    least = Point { x: min(least.x, offset.x), y: min(least.y, offset.y) }
    most = Point { x: max(most.x, offset.x), y: max(most.y, offset.y) }
  }

  corner = Point { x: frame.width - margin, y: frame.height - margin }
  size = most - least
  zoom = min(1.0, min((corner.x - margin) / size.x, (corner.y - margin) / size.y))
  pivot = Point {
    x: max(margin - least.x * zoom, min(usual.pivot.x, corner.x - most.x * zoom)),
    y: max(margin - least.y * zoom, min(usual.pivot.y, corner.y - most.y * zoom)),
  }

  Profile { ..usual, pivot, scale: usual.scale * zoom }
}

// The view is from a little below, so that the paper shows and the upper cords are apart.
fn Profile.project(self, point: Vector) -> Point {
  aft = middle_mark.y - point.y + 0.22 * point.x
  up = point.z - middle_mark.z + 0.3 * point.x
  (sine, cosine) = (@tilt.sin(), @tilt.cos())
  @pivot + Point { x: aft * cosine + up * sine, y: aft * sine - up * cosine } * @scale
}

pub fn paint(pen: Pen, flight: Flight) {
  profile = Profile.of(pen.frame, flight)
  match flight.status {
    :held => sky(pen)
    :flying => {
      sky(pen)
      nose = profile.project(Vector { y: disk.radius })
      streamlines.paint(pen, flight, nose, profile.project(tail_root))
    }
    :down => grass(pen, profile)
  }

  kite.paint(pen, flight.trim.bow, 0.6 * profile.scale, false, point => profile.project(point))
  rigging(pen, profile, flight)
}

fn sky(pen: Pen) { pen.wash(0.0, pen.frame.height, ["#9cc4d2", "#d5e2d4"]) }

// A kite that's down lies on its shadow, with grass all round it.
fn grass(pen: Pen, profile: Profile) {
  pen.wash(0.0, pen.frame.height, ["#a9b85c", "#93a84f", "#729649"])
  for i in 0..70 {
    root = Point { x: pen.frame.width * scatter(i, 1), y: pen.frame.height * scatter(i, 2) }
    height = 5.0 + 7.0 * scatter(i, 2)
    for blade in [-1.0, 0.0, 1.0] {
      tip = Point { x: 0.45 * blade, y: 0.25 * blade.abs() - 1.0 } * height
      pen.stroke([root, root + tip], "rgb(52 94 52 / 0.5)", 1.0)
    }
  }

  shadow = kite.bowed_rim(0).map(point => profile.project(point - Vector { z: 0.12 }))
  pen.fill(shadow, "rgb(30 55 40 / 0.35)")
}

fn rigging(pen: Pen, profile: Profile, flight: Flight) {
  lengths = flight.line.in_air
  knot = place_in(profile, flight, flight.line.knot().position)
  pen.stroke(
    [knot, place_in(profile, flight, lengths[lengths.size - 4].far_end.position)],
    ink,
    1.6,
  )
  for leg in Leg.all {
    tension = flight.pull_of(leg).tension
    pen.cord(profile.project(leg.anchor), knot, tension > 0.0, 1.2 + min(tension / 40.0, 2.0))
  }

  pen.dot(knot, 8.0, ink)
  pen.dot(knot, 6.0, gold)
}

fn place_in(profile: Profile, flight: Flight, place: Vector) -> Point {
  profile.project(flight.disk.point_at(place - flight.disk.position))
}

test "the nose is upstream, and rises with the angle to the air" {
  profile = Profile(Frame { width: 300.0, height: 200.0 }, 30.0)
  spine = profile.project(tail_root) - profile.project(Vector { y: disk.radius })

  // The spine is 4 m long, at 40 pixels to a meter.
  expect spine.x.is_near(138.6, 0.1) and spine.y.is_near(80.0, 0.1)
  expect profile.project(middle_mark) == Point { x: 94.0, y: 128.0 }
}

type Tenths = Int where -10 <= it <= 10

// Whether a dot of this radius is wholly in the frame.
fn is_inside(frame: Frame, point: Point, radius: F64) -> Bool {
  radius <= point.x <= frame.width - radius and radius <= point.y <= frame.height - radius
}

test "however the kite is handled, all of its paper and its knot are in the picture" (
  first: Setup,
  moves: List<(Setup, Tenths, Tenths)>,
) {
  var flight = each(Flight(first), Flight.held(first))
  flight.choose_pace(each(Pace.stand, Pace.run))
  for (setup, pull, step) in moves {
    for _ in 0..200 {
      flight.advance(setup, Reach(pull: F64(pull) / 10.0, step: F64(step) / 10.0))
    }

    for frame in [Frame { width: 280.0, height: 216.0 }, Frame { width: 810.0, height: 160.0 }] {
      profile = Profile.of(frame, flight)
      expect is_inside(frame, place_in(profile, flight, flight.line.knot().position), 8.0)
      for degrees in 0..360 by 5 {
        (sine, cosine) = (F64(degrees).to_radians().sin(), F64(degrees).to_radians().cos())
        rim = Vector {
          x: 2.0 * sine,
          y: 2.0 * cosine,
          z: F64(setup.trim.bow) / 100.0 * sine * sine,
        }

        expect is_inside(frame, profile.project(rim), 1.0)
      }

      // The kite is never shrunk to less than two thirds of its usual size.
      expect profile.scale > frame.height / 7.5
    }
  }
}
