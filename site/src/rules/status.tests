// A kite that a friend holds. One that's down is tested in grass.tests.
import ./air { Wind }
import ./flight { Flight, Setup }
import ./hand { Reach }
import ./helpers { Tenths, fly }
import ./runner { Pace }
import ./trim { Trim }

test "a friend holds the kite still, 3 m up and 60 degrees from level, on the chosen line" (
  setup: Setup,
) {
  var flight = Flight.held(setup)
  disk = flight.disk
  expect disk.position.x == 0.0 and disk.position.y == 3.0
  expect disk.nose.y.asin().to_degrees().is_near(60.0, 1e-9) and disk.nose.z < 0.0
  expect (flight.line.knot().position - flight.hand.position).length()
    .is_near(F64(setup.lengths), 1e-9)
  expect disk.position.z > flight.line.knot().position.z > 9.0

  fly(edit flight, 1.0, setup)
  expect flight.disk == disk and flight.status == :held and not flight.is_stalled()
}

test "a flyer who only waits is never let go, on any line, in any wind" {
  set_time_limit(3m)
  setup = Setup { lengths: each(10..=40), wind: each(Wind.all), trim: Trim { knot: each(-20, 20) } }
  var flight = Flight.held(setup)
  fly(edit flight, 8.0, setup)
  expect flight.status == :held
}

test "a gust doesn't make the friend let go, on any line, in any wind" {
  set_time_limit(3m)
  setup = Setup { lengths: each(10..=40), wind: each(Wind.all), trim: Trim { knot: each(-20, 20) } }
  var flight = Flight.held(setup)
  fly(edit flight, each(0.0, 3.0), setup)
  flight.start_gust()
  fly(edit flight, 10.0, setup)
  expect flight.status == :held
}

test "no change of trim, line or wind makes the friend let go" (
  first: Setup,
  changes: List<(Setup, Tenths)>,
) {
  set_time_limit(3m)
  var flight = Flight.held(first)
  for (setup, tenths) in changes {
    fly(edit flight, 1.1 + F64(tenths) / 10.0, setup)
    expect flight.status == :held
      and flight.trim == setup.trim
      and flight.line.in_air.size == first.lengths
  }
}

test "walking or running makes the friend let go, on the first pull of over 60 N" (setup: Setup) {
  var flight = Flight.held(setup)
  fly(edit flight, 3.0, setup)
  flight.choose_pace(each(Pace.walk, Pace.run))
  while flight.status == :held {
    expect flight.line.pull_at_kite().tension <= 60.0 and flight.seconds() < 7.0
    flight.advance(setup, Reach())
  }

  expect flight.line.pull_at_kite().tension > 60.0 and flight.seconds() > 3.25
}

test "a tug makes the friend let go when it arrives, a quarter of a second later" {
  var flight = Flight.held(Setup {})
  fly(edit flight, 3.0, Setup {})
  fly(edit flight, 0.2, Setup {}, Reach(pull: 1.0))
  expect flight.status == :held
  fly(edit flight, 0.1, Setup {}, Reach(pull: 1.0))
  expect flight.status == :flying
}
