fn go(edit runner: Runner, pace: Pace, seconds: F64) {
  runner.choose(pace)
  for _ in 0..(seconds / tick).round().to_int_clamped() { runner.advance() }
}

test "ten seconds of running go 47.5 m straight upwind, and cost half of the breath" {
  var runner = Runner()
  go(edit runner, :run, 0.5)
  expect runner.footing().velocity == Vector { z: -2.5 }
  go(edit runner, :run, 9.5)
  expect (runner.footing().position - Vector { z: -47.5 }).length() < 0.01
  expect runner.meters_a_second() == 5.0 and runner.breath_figure() == 50
}

test "walking restores 5 in a second and standing 10, while the flyer slows to that pace" {
  (pace, speed, breath) = each((Pace.walk, 1.5, 55), (Pace.stand, 0.0, 60))
  var runner = Runner()
  go(edit runner, :run, 10.0)
  go(edit runner, pace, 0.4)
  expect runner.meters_a_second() == 3.0
  go(edit runner, pace, 0.6)
  expect runner.meters_a_second() == speed and runner.breath_figure() == breath
  go(edit runner, pace, 20.0)
  expect runner.meters_a_second() == speed and runner.breath_figure() == 100
}

test "twenty seconds of running end in a walk, and Run is refused until breath is back at 30" {
  var runner = Runner()
  go(edit runner, :run, 20.0 - tick)
  expect runner.pace == :run
  runner.advance()
  expect runner.pace == :walk and runner.is_out_of_breath and runner.breath_figure() == 0

  (pace, seconds) = each((Pace.walk, 6.0), (Pace.stand, 3.0))
  go(edit runner, pace, seconds - tick)
  runner.choose(:run)
  expect runner.pace == pace and runner.is_out_of_breath
  runner.advance()
  expect runner.pace == pace and runner.can_take(:run) and runner.breath_figure() == 30
}

test "drumming on Run and a rest can't keep up a run for nothing" {
  (rest, seconds) = each((Pace.walk, 0.1), (Pace.stand, 0.05), (Pace.walk, 0.4))
  var runner = Runner()
  go(edit runner, :run, 10.0)
  for _ in 0..(60.0 / (seconds + max(seconds, 0.1))).round().to_int_clamped() {
    go(edit runner, rest, seconds)
    go(edit runner, :run, max(seconds, 0.1))
  }

  // These rhythms cost no breath. Two seconds each of walking and running average 3.25 m a second.
  expect runner.breath_figure() == 50 and runner.gone - 47.5 < 3.25 * 60.0
}

test "Run takes hold again once the flyer has slowed to a walk, and at once from there" {
  var runner = Runner()
  go(edit runner, :run, 2.0)
  go(edit runner, :walk, 0.2)
  go(edit runner, :run, 0.5)
  expect runner.meters_a_second() == 1.5
  go(edit runner, :run, 0.7)
  expect runner.meters_a_second() == 5.0
  go(edit runner, :walk, 0.7)
  go(edit runner, :run, 0.1)
  expect runner.meters_a_second() == 2.0
}
