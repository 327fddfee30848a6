// The flyer, whose body follows the hand and leans against the line.
import browser
import ../rules/flight { Flight }
import ../rules/line { total_lengths }
import ../rules/vector { Vector }
import ./camera { Lens, Point }
import ./pen { Pen, bamboo, gold, indigo, ink, paper, vermilion }

const skin = "#e3b083"

// The joints are in meters from the spot between the feet, with y pointing up.
data Figure { pen: Pen, feet: Point, scale: F64 }

fn Figure.at(self, x: F64, y: F64) -> Point { @feet + Point { x, y: -y } * @scale }

fn Figure.limb(self, joints: [Point], color: Str, thickness: F64) {
  @pen.stroke(joints, color, thickness * @scale)
}

pub fn paint(pen: Pen, lens: Lens, flight: Flight) {
  grip = flight.hand.position
  spot = Vector { x: grip.x - 0.25, z: grip.z - 0.45 }
  figure = Figure { pen, feet: lens.project(spot), scale: lens.scale_at(spot) }
  lean = (flight.line.pull_at_hand().tension / 700.0).clamp(0.0, 0.3)
  crouch = (1.5 - grip.y).clamp(0.0, 0.5) * 0.4
  hip = figure.at(-0.4 * lean, 0.88 - crouch)
  neck = figure.at(-lean - 0.04, 1.42 - crouch)

  pen.oval(figure.at(0.25, 0.0), 0.7 * figure.scale, 0.08 * figure.scale, "rgb(30 55 40 / 0.3)")
  stride = 0.2 + lean + crouch
  figure.limb([hip, figure.at(-0.3 * stride, 0.45), figure.at(-stride, 0.05)], ink, 0.15)
  figure.limb([hip, figure.at(0.8 * stride, 0.5), figure.at(stride, 0.05)], ink, 0.15)
  figure.limb([hip, neck + Point { x: 0.0, y: 0.1 * figure.scale }], indigo, 0.36)
  head(figure, -lean - 0.07, 1.64 - crouch)

  reel_place = figure.at(0.3, 0.98 - crouch)
  hand = lens.project(grip)
  pen.stroke([reel_place, hand], ink, 1.0)
  arm(figure, neck, reel_place)
  reel(figure, reel_place, flight.line.on_reel)
  arm(figure, neck, hand)
}

fn head(figure: Figure, x: F64, y: F64) {
  figure.pen.dot(figure.at(x, y), 0.13 * figure.scale, skin)
  hat = [
    figure.at(x - 0.38, y - 0.08),
    figure.at(x - 0.09, y + 0.25),
    figure.at(x + 0.32, y + 0.16),
  ]
  figure.pen.fill(hat, gold)
  figure.limb([figure.at(x - 0.08, y - 0.17), figure.at(x + 0.12, y - 0.17)], vermilion, 0.09)
}

fn arm(figure: Figure, neck: Point, hand: Point) {
  shoulder = neck + Point { x: 0.0, y: 0.1 * figure.scale }
  elbow = (shoulder + hand) / 2.0 + Point { x: -0.03, y: 0.12 } * figure.scale
  figure.limb([shoulder, elbow], "#33599a", 0.14)
  figure.limb([elbow, hand], skin, 0.09)
}

// The reel grows fatter with the line that's on it.
fn reel(figure: Figure, center: Point, on_reel: Int) {
  figure.pen.dot(center, 0.19 * figure.scale, bamboo)
  figure.pen.dot(center, 0.18 * figure.scale * (F64(on_reel) / F64(total_lengths)).sqrt(), paper)
  figure.pen.dot(center, 0.04 * figure.scale, ink)
}
