// What a gust does to a flight. The tests of the wind by itself are in air.stet.
import ./disk { Disk }
import ./flight { Flight, Setup }
import ./hand { Reach }
import ./helpers { fly }
import ./trim { Preset, Trim }

test "a gust pulls a steady climber past 130 N, and leaves it flying high" {
  var left_alone = Flight(Setup {})
  fly(edit left_alone, 20.0, Setup {})
  var gusted = copy left_alone, hardest = 0.0
  gusted.start_gust()
  for _ in 0..6 * 300 {
    left_alone.advance(Setup {}, Reach())
    gusted.advance(Setup {}, Reach())
    expect left_alone.line.pull_at_hand().tension < 90.0
    hardest = max(hardest, gusted.line.pull_at_hand().tension)
  }

  fly(edit gusted, 54.0, Setup {})
  expect hardest > 130.0 and gusted.disk.position.y > 20.0
}

test "a gust lifts a dancer that's stalled low in a light wind, which otherwise sinks" {
  dancing = Setup { trim: Preset.dancer.trim, wind: :light }
  var flight = Flight(Setup {})
  fly(edit flight, 20.0, Setup {})
  fly(edit flight, 20.0, dancing)
  expect flight.is_stalled() and flight.disk.position.y.is_near(5.0, 0.5)

  has_gust = each(true, false)
  if has_gust { flight.start_gust() }
  fly(edit flight, 7.0, dancing)
  expect if has_gust { flight.disk.position.y > 20.0 } else { flight.disk.position.y < 5.0 }
}

test "in still air, the air that passes the kite and stalls it is the gust less its own velocity" {
  still = Setup { wind: :still }
  var flight = Flight(still), misjudged_without_it = 0
  flight.start_gust()
  for ticks in 1..=6 * 300 {
    flight.advance(still, Reach())
    kite = flight.disk
    gust = 3.0 * (F64(ticks) / 10.0).to_radians().sin() * (0.75 + min(kite.position.y, 12.0) / 48.0)
    passing = Vector { z: gust } - kite.velocity
    expect (flight.airflow().passing - passing).length() < 1e-9
    expect flight.is_stalled() == is_too_square(passing, kite)
    if flight.is_stalled() != is_too_square(Vector {} - kite.velocity, kite) {
      misjudged_without_it += 1
    }
  }

  expect misjudged_without_it > 30
}

fn is_too_square(passing: Vector, kite: Disk) -> Bool {
  passing.direction().dot(kite.back).abs().asin().to_degrees() > 28.0
}

test "the line and the tail feel a gust for themselves, even while the kite is held still" {
  still = Setup { wind: :still, lengths: 10, trim: Trim { tail: 2 } }
  var left_alone = Flight.held(still)
  fly(edit left_alone, 10.0, still)
  var gusted = copy left_alone
  gusted.start_gust()
  fly(edit left_alone, 3.0, still)
  fly(edit gusted, 3.0, still)
  expect gusted.status == :held and gusted.disk == left_alone.disk
  expect gusted.tail.ribbons[0].position.z > left_alone.tail.ribbons[0].position.z + 0.1
  expect gusted.line.pull_at_hand().tension > left_alone.line.pull_at_hand().tension + 0.3
}
