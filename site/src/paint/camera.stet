// Where the field is seen from. The camera stands behind the flyer and to the right, so that both
// the sag of the line and the width of a swoop can be seen. It always looks level, and shifts its
// frame upward to hold the kite. It keeps up with a flyer who walks or runs.
import ../rules/disk { radius }
import ../rules/outing { Outing }
import ../rules/vector { Vector }

// A place on a canvas, in CSS pixels from its top left corner.
pub data Point { x: F64, y: F64 }
pub Point is vector

pub data Frame { width: F64, height: F64 }

const turn = 0.72
pub const rightward = Vector { x: turn.cos(), z: turn.sin() }
pub const forward = Vector { x: -turn.sin(), z: turn.cos() }
const eye_height = 1.9

// The horizon is this far down the frame.
const horizon_share = 0.84

// Something that comes closer than this is drawn as if it hadn't.
const nearest_depth = 5.0

// The seconds in which the camera makes most of a move. It backs away faster than it closes in.
const widening_time = 0.35
const closing_time = 2.5

// What has to be in the frame, in meters at a depth of one meter.
data Bounds { left: F64, right: F64, top: F64, bottom: F64 }

// `distance` is from the flyer, who is at `origin`.
pub type Camera { origin: Vector, distance: F64, bounds: Bounds }

pub fn Camera.new(outing: Outing) -> Camera {
  distance = distance_for(outing)
  Camera {
    origin: outing.flight.runner.footing().position,
    distance,
    bounds: bounds_for(outing, distance),
  }
}

pub fn Camera.follow(edit self, outing: Outing, seconds: F64) {
  @origin = outing.flight.runner.footing().position
  @distance += (distance_for(outing) - @distance) * share_of(closing_time, seconds)
  wanted = bounds_for(outing, @distance)
  @bounds = Bounds {
    left: -eased(-@bounds.left, -wanted.left, seconds),
    right: eased(@bounds.right, wanted.right, seconds),
    top: eased(@bounds.top, wanted.top, seconds),
    bottom: eased(@bounds.bottom, wanted.bottom, seconds),
  }
}

fn share_of(time: F64, seconds: F64) -> F64 { 1.0 - (-seconds / time).exp() }

fn eased(edge: F64, wanted: F64, seconds: F64) -> F64 {
  edge
    + (wanted - edge) * share_of(if wanted > edge { widening_time } else { closing_time }, seconds)
}

fn distance_for(outing: Outing) -> F64 { 9.0 + 0.6 * F64(outing.flight.line.in_air.size) }

// The frame holds the flyer, the kite, its recent path, and the place where a steady kite would be.
// Each is measured from where the flyer was at the time, so that a path that's left behind takes no
// room.
fn bounds_for(outing: Outing, distance: F64) -> Bounds {
  (kite, flyer) = (outing.flight.disk, outing.flight.runner.footing())
  lengths = F64(outing.flight.line.in_air.size)
  var bounds = Bounds {
    left: -4.5 / distance,
    right: 0.0,
    top: 0.0,
    bottom: 1.25 * eye_height / distance,
  }

  bounds.hold(Vector { y: 3.0 + 0.97 * lengths, z: 0.7 * lengths }, distance)
  bounds.hold(kite.position - flyer.position + (kite.velocity - flyer.velocity) * 0.5, distance)
  for sample in outing.history { bounds.hold(sample.position - sample.flyer, distance) }
  bounds
}

fn Bounds.hold(edit self, kite: Vector, distance: F64) {
  depth = depth_of(kite, distance)
  across = kite.dot(rightward)
  @left = min(@left, (across - 2.0 * radius) / depth)
  @right = max(@right, (across + 3.0 * radius) / depth)
  @top = max(@top, (kite.y - eye_height + 1.5 * radius) / depth)
  @bottom = max(@bottom, (eye_height - kite.y + 0.4) / depth)
}

fn depth_of(place: Vector, distance: F64) -> F64 {
  max(place.dot(forward) + distance, nearest_depth)
}

// The camera as it's fitted to one frame. `focal` is the pixels to a meter at a depth of one meter.
pub data Lens {
  frame: Frame,
  distance: F64,
  focal: F64,
  center: F64,
  horizon: F64,
  origin: Vector = Vector {},
}

pub fn Camera.lens(self, frame: Frame) -> Lens {
  horizon = frame.height * horizon_share
  focal_to_fit_height = min(horizon / @bounds.top, (frame.height - horizon) / @bounds.bottom)
  focal = min(focal_to_fit_height, frame.width / (@bounds.right - @bounds.left))
  center = (frame.width - focal * (@bounds.left + @bounds.right)) / 2.0
  Lens { frame, distance: @distance, focal, center, horizon, origin: @origin }
}

// The pixels to a meter at this place.
pub fn Lens.scale_at(self, place: Vector) -> F64 { @focal / depth_of(place - @origin, @distance) }

pub fn Lens.project(self, place: Vector) -> Point {
  scale = @scale_at(place)
  across = (place - @origin).dot(rightward)
  Point { x: @center + across * scale, y: @horizon - (place.y - eye_height) * scale }
}

pub fn Lens.shows(self, place: Vector) -> Bool {
  point = @project(place)
  is_in_front = depth_of(place - @origin, @distance) > nearest_depth
  is_in_front and 0.0 < point.x < @frame.width and 0.0 < point.y < @frame.height
}

// The meters that the view has gone upwind.
pub fn Lens.gone(self) -> F64 { -@origin.z }

pub fn Lens.eye(self) -> Vector { @origin + forward * -@distance + Vector { y: eye_height } }
