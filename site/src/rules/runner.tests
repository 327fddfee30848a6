fn go(edit runner: Runner, pace: Pace, seconds: F64) {
  runner.choose(pace)
  for _ in 0..(seconds / tick).round().to_int_clamped() { runner.advance() }
}

test "ten seconds of running go 47.5 m straight upwind, and cost half of the breath" {
  var runner = Runner()
  go(edit runner, :run, 0.5)
  expect runner.footing().velocity == Vector { z: -2.5 }
  go(edit runner, :run, 9.5)
  expect (runner.footing().position - Vector { z: -47.5 }).length() < 0.01
  expect runner.meters_a_second() == 5.0 and runner.breath_figure() == 50
}

test "walking restores 5 in a second and standing 10, while the flyer slows to that pace" {
  (pace, speed, breath) = each((Pace.walk, 1.5, 55), (Pace.stand, 0.0, 60))
  var runner = Runner()
  go(edit runner, :run, 10.0)
  go(edit runner, pace, 0.4)
  expect runner.meters_a_second() == 3.0
  go(edit runner, pace, 0.6)
  expect runner.meters_a_second() == speed and runner.breath_figure() == breath
  go(edit runner, pace, 20.0)
  expect runner.meters_a_second() == speed and runner.breath_figure() == 100
}

test "twenty seconds of running end in a walk, and Run is refused until breath is back at 30" {
  var runner = Runner()
  go(edit runner, :run, 20.0 - tick)
  expect runner.pace == :run
  runner.advance()
  expect runner.pace == :walk and runner.is_out_of_breath and runner.breath_figure() == 0

  (pace, seconds) = each((Pace.walk, 6.0), (Pace.stand, 3.0))
  go(edit runner, pace, seconds - tick)
  runner.choose(:run)
  expect runner.pace == pace and runner.is_out_of_breath
  runner.advance()
  expect runner.pace == pace and runner.can_take(:run) and runner.breath_figure() == 30
}
