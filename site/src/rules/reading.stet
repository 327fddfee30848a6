// The figures that the page shows, rounded as it shows them.
import ./bridle { Leg }
import ./flight { Flight }
import ./reel { Holdup }
import ./status { Status }

// `newtons` is none for a leg that's slack.
pub data LegReading { key leg: Leg, newtons: Int? }

// Heights are in meters, pulls in newtons and the angle in degrees. A kite that's held or down
// isn't riding the air, and has no angle to it.
pub data Reading {
  status: Status,
  height: Int,
  angle: Int?,
  is_stalled: Bool,
  pull_at_hand: Int,
  pull_at_kite: Int,
  legs: List<LegReading>,
  on_reel: Int,
  in_air: Int,
  holdup: Holdup?,
}

pub fn Reading.of(flight: Flight) -> Reading {
  claim result.on_reel + result.in_air == 40
  claim result.in_air == flight.line.in_air.size
  claim result.status == flight.status and result.holdup == flight.holdup()
  claim result.is_stalled == (flight.status == :flying and flight.airflow().is_stalled())
  claim match result.angle {
    some(angle) => flight.status == :flying and is_nearest(angle, flight.airflow().angle)
    none => flight.status != :flying
  }

  claim if flight.disk.position.y >= 0.0 { is_nearest(result.height, flight.disk.position.y) }
  claim is_nearest(result.pull_at_hand, flight.line.pull_at_hand().tension)
  claim is_nearest(result.pull_at_kite, flight.line.pull_at_kite().tension)

  // Each cord has its own figure, and reads as slack just when it isn't pulling.
  claim result.legs.map(reading => reading.leg) == [:left, :right, :lower]
  claim every reading in result.legs {
    is_rounded_up(reading.newtons, flight.pull_of(reading.leg).tension)
  }

  Reading {
    status: flight.status,
    height: max(rounded(flight.disk.position.y), 0),
    angle: if flight.status == :flying { rounded(flight.airflow().angle) } else { none },
    is_stalled: flight.is_stalled(),
    pull_at_hand: rounded(flight.line.pull_at_hand().tension),
    pull_at_kite: rounded(flight.line.pull_at_kite().tension),
    legs: Leg.all.map(leg => LegReading {
      leg,
      newtons: taut_newtons(flight.pull_of(leg).tension),
    }),
    on_reel: flight.line.on_reel,
    in_air: flight.line.in_air.size,
    holdup: flight.holdup(),
  }
}

// No flight comes near this, which keeps the claims to values that an Int can hold.
const largest_figure = 1e9

spec fn is_nearest(figure: Int, value: F64) -> Bool {
  if value.abs() <= largest_figure { (F64(figure) - value).abs() <= 0.500001 } else { true }
}

spec fn is_rounded_up(newtons: Int?, tension: F64) -> Bool {
  figure = newtons else return not (tension > 0.0)
  tension > largest_figure or (tension > 0.0 and F64(figure) == tension.ceil())
}

fn rounded(value: F64) -> Int {
  claim is_nearest(result, value)

  value.round().to_int_clamped()
}

// This rounds up, so that a leg that pulls at all never reads as nothing.
fn taut_newtons(tension: F64) -> Int? {
  claim is_rounded_up(result, tension)

  if tension > 0.0 { tension.ceil().to_int_clamped() } else { none }
}

expect taut_newtons(0.0) == none and taut_newtons(0.2) == 1
expect rounded(-2.6) == -3 and rounded(2.4) == 2
