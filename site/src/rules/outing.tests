import ./trim { Preset }

const still = Setup { wind: :still }

fn go(edit outing: Outing, setup: Setup, pace: Pace, tenths: Int) {
  outing.choose_pace(pace)
  for _ in 0..tenths { outing.advance_by(0.1, setup, Reach()) }
}

// A kite that has been held for three seconds.
fn ready(setup: Setup) -> Outing {
  var outing = Outing(Setup {})
  outing.launch_by_hand(setup)
  go(edit outing, setup, :stand, 30)
  outing
}

test "the record counts from the letting go to the landing, and a shorter flight leaves it" {
  var outing = ready(still)
  expect outing.flight.seconds_aloft() == 0 and outing.best_windless() is none

  // The friend lets go after 0.8 s.
  go(edit outing, still, :run, 100)
  expect outing.flight.seconds_aloft() == 9 and outing.best_windless() == 9
  expect outing.flight.runner.gone.is_near(47.5, 0.1) and outing.flight.disk.position.y > 15.0

  go(edit outing, still, :run, 400)
  best = outing.flight.seconds_aloft()
  expect outing.flight.status == :down and 30 < best < 45 and outing.best_windless() == best
  go(edit outing, still, :stand, 50)
  expect outing.flight.seconds_aloft() == best and outing.best_windless() == best

  outing.launch_by_hand(still)
  go(edit outing, still, :stand, 30)
  go(edit outing, still, :walk, 100)
  expect outing.flight.status == :down and outing.best_windless() == best
}

test "a nodder stays up in still air on two seconds each of walking and running" {
  set_time_limit(2m)
  nodding = Setup { ..still, trim: Preset.nodder.trim }
  var outing = ready(nodding)

  // Nobody's timing is exact, so this also waits a little longer before the first run.
  go(edit outing, nodding, :stand, each(0..8))
  go(edit outing, nodding, :run, 100)
  for _ in 0..30 {
    go(edit outing, nodding, :walk, 20)
    expect outing.flight.runner.breath_figure() == 60
    go(edit outing, nodding, :run, 20)
    expect outing.flight.runner.breath_figure() == 50
  }

  expect outing.flight.seconds_aloft() == 129 and outing.best_windless() == 129
}

test "a rascal stays up in a light wind at a walk" {
  setup = Setup { wind: :light, trim: Preset.rascal.trim }
  var outing = ready(setup)
  go(edit outing, setup, :walk, 600)
  expect outing.flight.status == :flying and outing.flight.runner.breath_figure() == 100
  expect outing.best_windless() is none
}

test "a breeze that was chosen while the kite was held spoils the flight, and one before doesn't" {
  var outing = ready(Setup { wind: :fresh })
  is_relaunched = each(false, true)
  if is_relaunched { outing.launch_by_hand(still) }
  go(edit outing, still, :run, 50)
  expect outing.flight.seconds_aloft() == 4
  expect outing.best_windless() == if is_relaunched { some(4) } else { none }
}

test "a gust stops the record where it was, and the next launch by hand counts afresh" {
  var outing = ready(still)
  go(edit outing, still, :run, 50)
  outing.start_gust()
  go(edit outing, still, :run, 120)
  expect outing.flight.seconds_aloft() == 16 and outing.best_windless() == 4

  outing.start_gust()
  go(edit outing, still, :run, 20)
  outing.launch_by_hand(still)
  go(edit outing, still, :stand, 30)
  go(edit outing, still, :run, 100)
  expect outing.best_windless() == 9
}

test "a gust that came and went while the kite was held spoils the flight, as a breeze would" {
  var outing = ready(still)
  outing.start_gust()
  go(edit outing, still, :stand, 110)
  go(edit outing, still, :run, 50)
  expect outing.flight.seconds_aloft() == 4 and outing.best_windless() is none
}

test "either launch ends a gust, and leaves the very flight that it would have with none" {
  var plain = Outing(Setup {}), gusted = Outing(Setup {})
  gusted.start_gust()
  go(edit gusted, Setup {}, :stand, 20)
  expect not gusted.flight.air.offers_gust()
  if each(true, false) {
    plain.launch_by_hand(Setup {})
    gusted.launch_by_hand(Setup {})
  } else {
    plain.launch_again(Setup {})
    gusted.launch_again(Setup {})
  }

  expect gusted.flight.air.offers_gust() and gusted == plain
}

test "after Launch again in still air, a gust is all the wind that there is" {
  var outing = Outing(Setup {})
  go(edit outing, still, :stand, 300)
  expect outing.flight.status == :down
  outing.launch_again(still)
  outing.start_gust()

  // Each row has the tenths of a second since the last, and the speeds 12 m up and at the ground.
  for (tenths, high, low) in [
    (0, 0.0, 0.0), (10, 1.5, 1.125), (20, 3.0, 2.25), (20, 1.5, 1.125), (10, 0.0, 0.0),
    (30, 0.0, 0.0), (60, 0.0, 0.0),
  ] {
    go(edit outing, still, :stand, tenths)
    expect outing.flight.air.wind_at(Vector { y: 12.0 }).length().is_near(high, 0.01)
    expect outing.flight.air.wind_at(Vector {}).length().is_near(low, 0.01)
  }
}

type Act = by_hand | again | wind(Wind) | calm | go(Pace) | run | gust

test "whatever is pressed, the record is the longest windless spell in the air" (acts: List<Act>) {
  set_time_limit(5m)
  var outing = ready(still), setup = still
  var is_fair = true, spell = 0, longest = 0
  for act in acts {
    match act {
      :by_hand => {
        outing.launch_by_hand(setup)
        (is_fair, spell) = (setup.wind == :still, 0)
      }
      :again => {
        outing.launch_again(setup)
        is_fair = false
      }
      :wind(wind) => setup.wind = wind
      :calm => setup.wind = :still
      :go(pace) => outing.choose_pace(pace)
      :run => outing.choose_pace(:run)
      :gust => {
        outing.start_gust()
        is_fair = false
      }
    }

    outing.note_wind(setup.wind)
    if setup.wind != :still { is_fair = false }
    for _ in 0..if act is :wind(_) { 0 } else { 500 } {
      was_held = outing.flight.status == :held
      outing.take_tick(setup, Reach())
      if is_fair and not was_held and outing.flight.status != :down {
        expect outing.flight.air.wind_at(outing.flight.disk.position) == Vector {}
        spell += 1
      }
    }

    longest = max(longest, spell)
    expect outing.best_ticks == longest
  }
}
