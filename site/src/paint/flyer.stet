// The flyer, whose body follows the hand and leans against the line, and the friend who launches.
import browser
import math { pi, tau }
import ../rules/disk { radius }
import ../rules/flight { Flight }
import ../rules/line { total_lengths }
import ../rules/runner { Runner }
import ../rules/vector { Vector }
import ./camera { Lens, Point }
import ./pen { Pen, bamboo, gold, indigo, ink, paper, vermilion }

const skin = "#e3b083"
const flyer_sleeve = "#33599a"
const friend_coat = "#8a3a78"

// The joints are in meters from the spot between the feet, with y pointing up.
data Figure { pen: Pen, feet: Point, scale: F64 }

fn Figure.at(self, x: F64, y: F64) -> Point { @feet + Point { x, y: -y } * @scale }

fn Figure.limb(self, joints: [Point], color: Str, thickness: F64) {
  @pen.stroke(joints, color, thickness * @scale)
}

pub fn paint(pen: Pen, lens: Lens, flight: Flight) {
  grip = flight.hand.position
  spot = Vector { x: grip.x - 0.25, z: grip.z - 0.45 }
  figure = Figure { pen, feet: lens.project(spot), scale: lens.scale_at(spot) }
  lean = (flight.line.pull_at_hand().tension / 700.0).clamp(0.0, 0.3)
  crouch = (1.5 - grip.y).clamp(0.0, 0.5) * 0.4
  hip = figure.at(-0.4 * lean, 0.88 - crouch)
  neck = figure.at(-lean - 0.04, 1.42 - crouch)

  pen.oval(figure.at(0.25, 0.0), 0.7 * figure.scale, 0.08 * figure.scale, "rgb(30 55 40 / 0.3)")
  stance = 0.2 + lean + crouch

  // The legs swing about once a second at a walk, and nearly twice as often at a run.
  phase = tau * (0.65 * flight.seconds() + 0.2 * flight.runner.gone)
  leg(figure, hip, Point { x: -0.3 * stance, y: 0.45 }, -stance, flight.runner, phase)
  leg(figure, hip, Point { x: 0.8 * stance, y: 0.5 }, stance, flight.runner, phase + pi)
  figure.limb([hip, neck + Point { x: 0.0, y: 0.1 * figure.scale }], indigo, 0.36)
  head(figure, -lean - 0.07, 1.64 - crouch)

  reel_place = figure.at(0.3, 0.98 - crouch)
  hand = lens.project(grip)
  pen.stroke([reel_place, hand], ink, 1.0)
  arm(figure, neck, reel_place, flyer_sleeve)
  reel(figure, reel_place, flight.line.on_reel)
  arm(figure, neck, hand, flyer_sleeve)
}

// `knee` and `foot` are where they stand, which gives way to a stride as the flyer gets going.
// Upwind is to the left.
fn leg(figure: Figure, hip: Point, knee: Point, foot: F64, runner: Runner, phase: F64) {
  speed = runner.meters_a_second()
  going = min(speed, 1.0)
  swing = -(0.22 + 0.07 * speed) * phase.sin()
  lift = (0.02 + 0.08 * speed) * max(phase.cos(), 0.0)
  knee_x = knee.x + (0.6 * swing - 0.1 - 0.7 * lift - knee.x) * going
  foot_x = foot + (swing - foot) * going
  joints = [
    hip,
    figure.at(knee_x, knee.y + 0.4 * lift * going),
    figure.at(foot_x, 0.05 + lift * going),
  ]
  figure.limb(joints, ink, 0.15)
}

// The friend holds the rim from one side, and stays there to wave the kite off.
pub fn paint_friend(pen: Pen, lens: Lens, flight: Flight) {
  held_at = flight.held_at else return
  spot = Vector { x: held_at.x + 1.7, z: held_at.z + 1.3 }
  figure = Figure { pen, feet: lens.project(spot), scale: lens.scale_at(spot) }
  (hip, neck) = (figure.at(0.0, 0.88), figure.at(0.0, 1.42))
  pen.oval(figure.feet, 0.6 * figure.scale, 0.08 * figure.scale, "rgb(30 55 40 / 0.3)")
  figure.limb([figure.at(-0.22, 0.05), hip, figure.at(0.22, 0.05)], ink, 0.15)
  figure.limb([hip, figure.at(0.0, 1.32)], friend_coat, 0.36)
  pen.dot(figure.at(0.0, 1.68), 0.15 * figure.scale, ink)
  pen.dot(figure.at(-0.03, 1.63), 0.13 * figure.scale, skin)

  for side in [-1.0, 1.0] {
    hand = if flight.status == :held {
      angle = 0.7 + 0.2 * side
      lens.project(
        flight.disk.bead_at(Vector { x: angle.sin(), y: -angle.cos() } * radius).position
      )
    } else {
      figure.at(side * (0.4 + 0.12 * (6.0 * flight.seconds()).sin()), 1.9)
    }

    arm(figure, neck, hand, friend_coat)
  }
}

fn head(figure: Figure, x: F64, y: F64) {
  figure.pen.dot(figure.at(x, y), 0.13 * figure.scale, skin)
  hat = [
    figure.at(x - 0.38, y - 0.08),
    figure.at(x - 0.09, y + 0.25),
    figure.at(x + 0.32, y + 0.16),
  ]
  figure.pen.fill(hat, gold)
  figure.limb([figure.at(x - 0.08, y - 0.17), figure.at(x + 0.12, y - 0.17)], vermilion, 0.09)
}

fn arm(figure: Figure, neck: Point, hand: Point, sleeve: Str) {
  shoulder = neck + Point { x: 0.0, y: 0.1 * figure.scale }
  elbow = (shoulder + hand) / 2.0 + Point { x: -0.03, y: 0.12 } * figure.scale
  figure.limb([shoulder, elbow], sleeve, 0.14)
  figure.limb([elbow, hand], skin, 0.09)
}

// The reel grows fatter with the line that's on it.
fn reel(figure: Figure, center: Point, on_reel: Int) {
  figure.pen.dot(center, 0.19 * figure.scale, bamboo)
  figure.pen.dot(center, 0.18 * figure.scale * (F64(on_reel) / F64(total_lengths)).sqrt(), paper)
  figure.pen.dot(center, 0.04 * figure.scale, ink)
}
