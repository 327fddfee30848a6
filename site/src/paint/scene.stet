// The picture of the field, from the back to the front.
import browser
import ../rules/bridle { Leg }
import ../rules/flight { Flight }
import ../rules/grip { Drag }
import ../rules/outing { Outing }
import ../rules/tail { tail_root }
import ../rules/vector { Vector }
import ./camera { Lens, Point }
import ./flyer
import ./kite
import ./landscape
import ./pen { Pen, gold, ink, paper, vermilion }
import ./traces

pub fn paint(pen: Pen, lens: Lens, outing: Outing, drag: Drag?) {
  flight = outing.flight
  landscape.paint(pen, lens, flight.air)
  shadow(pen, lens, flight.disk.position)
  traces.path(pen, lens, outing)
  flyer.paint_friend(pen, lens, flight)
  tail(pen, lens, flight)
  disk(pen, lens, flight)
  bridle(pen, lens, flight)
  traces.strain(pen, lens, outing)
  line(pen, lens, flight)
  flyer.paint(pen, lens, flight)
  if drag is some(held) { traces.drag(pen, held, flight.line.pull_at_hand().tension) }
}

// The shadow is straight below the kite, where it best shows how far away that is.
fn shadow(pen: Pen, lens: Lens, kite_place: Vector) {
  below = Vector { ..kite_place, y: 0.0 }
  size = 2.1 * lens.scale_at(below)
  darkness = 0.12 + 0.2 / (1.0 + max(kite_place.y, 0.0) / 4.0)
  pen.oval(lens.project(below), size, size * 0.09, "rgb(30 55 40 / {darkness})")
}

fn disk(pen: Pen, lens: Lens, flight: Flight) {
  body = flight.disk
  shows_back = (lens.eye() - body.position).dot(body.back) > 0.0
  kite.paint(pen, flight.trim.bow, lens.scale_at(body.position), shows_back, point => {
    lens.project(body.position + body.arm_to(point))
  })
}

fn bridle(pen: Pen, lens: Lens, flight: Flight) {
  knot = lens.project(flight.line.knot().position)
  for leg in Leg.all {
    anchor = lens.project(flight.disk.bead_at(leg.anchor).position)
    pen.cord(anchor, knot, flight.pull_of(leg).tension > 0.0, 1.1)
  }

  pen.dot(knot, 2.2, ink)
}

fn line(pen: Pen, lens: Lens, flight: Flight) {
  places = [flight.hand.position] + flight.line.in_air.map(length => length.far_end.position)
  pen.stroke(places.map(place => lens.project(place)), ink, 1.4)
}

// Each ribbon ends in a paper bow, so that they can be counted.
fn tail(pen: Pen, lens: Lens, flight: Flight) {
  places = [flight.disk.bead_at(tail_root).position] + flight.tail.ribbons.map(end => end.position)
  points = places.map(place => lens.project(place))
  pen.stroke(points, paper, 1.6)
  for i in 1..points.size {
    heading = (points[i].y - points[i - 1].y).atan2(points[i].x - points[i - 1].x)
    twirl = 0.35 * (flight.air.traveled * 1.7 - F64(i) * 1.3).sin()
    size = 0.42 * lens.scale_at(places[i])
    paper_bow(pen, points[i], heading + twirl, size, [vermilion, paper, gold][(i - 1) % 3])
  }
}

fn paper_bow(pen: Pen, center: Point, heading: F64, size: F64, color: Str) {
  along = Point { x: heading.cos(), y: heading.sin() } * (size * 0.42)
  across = Point { x: -heading.sin(), y: heading.cos() } * size
  corners = [across + along, across - along, along - across, along * -1.0 - across]
  pen.fill(corners.map(corner => center + corner), color)
}
