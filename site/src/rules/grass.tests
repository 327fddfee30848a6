import ./bead { tick }
import ./flight { Flight, Setup }
import ./hand { Reach }
import ./helpers { Tenths, calm, fly, reach_of }
import ./runner { Pace }
import ./trim { Preset }

fn lowest_of_rim(disk: Disk) -> F64 {
  heights = List.filled_by(72, i => {
    angle = F64(5 * i).to_radians()
    disk.bead_at(Vector { x: angle.cos(), y: angle.sin() } * 2.0).position.y
  })

  heights.min() else panic("the rim has points")
}

test "a kite is down as soon as its rim touches the grass, and no wind or tug lifts it again" {
  still = Setup { wind: :still }
  var flight = Flight(still)
  while flight.status != :down {
    expect lowest_of_rim(flight.disk) > 0.0
    flight.advance(still, Reach())
  }

  expect lowest_of_rim(flight.disk).is_near(0.0, 0.03)
  fly(edit flight, 10.0, still)
  for second in 0..20 {
    fly(edit flight, 1.0, Setup { wind: :fresh, lengths: 10 }, Reach(pull: F64(second % 2)))
    expect flight.status == :down and not flight.is_stalled() and lowest_of_rim(flight.disk) < 0.2
  }
}

test "a gust doesn't lift a kite that's down" {
  still = Setup { wind: :still, trim: each(Preset.all).trim }
  var flight = Flight(still)
  fly(edit flight, 30.0, still)
  flight.start_gust()
  for _ in 0..10 {
    fly(edit flight, 1.0, Setup { ..still, wind: :fresh })
    expect flight.status == :down and lowest_of_rim(flight.disk) < 0.2
  }
}

test "once the kite is down, the flyer stands and can't be made to move" {
  var flight = Flight(calm)
  flight.choose_pace(:walk)
  while flight.status != :down { flight.advance(calm, Reach()) }
  expect flight.runner.pace == :stand and Pace.all.filter(pace => flight.offers(pace)) == [:stand]
  flight.choose_pace(each(Pace.walk, Pace.run))
  fly(edit flight, 0.3, calm)
  expect flight.runner.pace == :stand and flight.runner.speed == 0
}

// Launches by hand and runs, and lets the wind die if that hasn't crashed it in twenty seconds.
fn crashed(setup: Setup) -> Flight {
  var flight = Flight.held(setup)
  fly(edit flight, 3.0, setup)
  flight.choose_pace(:run)
  while flight.status != :down {
    flight.advance(
      if flight.seconds() < 23.0 { setup } else { Setup { ..setup, wind: :still } },
      Reach(),
    )
  }

  flight
}

// Every tick has to keep the rim low, and may take back no more than that tick's own motion.
fn tumble(edit flight: Flight, ticks: Int, setup: Setup, reach: Reach = Reach()) {
  for _ in 0..ticks {
    before = flight.disk
    flight.advance(setup, reach)
    kite = flight.disk
    expect kite.position.y <= 1.0 or lowest_of_rim(kite) <= 1.0
    rim_speed = before.velocity.length() + 2.0 * before.spin.length()
    expect (kite.position - before.position - kite.velocity * tick).length()
      < rim_speed * tick + 0.001
    expect (kite.velocity - before.velocity).length() < 15.0
    expect kite.position != before.position or kite.back.y.abs() > 0.99
  }
}

test "however it crashes and whatever is then done, a kite stays low, topples and settles" (
  first: Setup,
  moves: List<(Setup, Tenths, Tenths)>,
) {
  set_time_limit(5m)
  setup = Setup { ..first, lengths: each(10, first.lengths) }
  var flight = crashed(setup)
  for (next, pull, step) in moves {
    flight.start_gust()
    tumble(edit flight, 150, next, reach_of(pull, step))
  }

  tumble(edit flight, 25 * 300, Setup { ..setup, lengths: 40 })
  expect flight.disk.position.y.abs() < 0.1 and flight.disk.back.y.abs() > 0.99

  // Its tail or its line may still be dragging it slowly over the grass.
  expect flight.disk.velocity.y.abs() < 0.01
    and flight.disk.spin.flattened(flight.disk.back).length() < 0.01
}
