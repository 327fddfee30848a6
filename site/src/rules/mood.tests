import random
import ./air { Wind }
import ./flight { Setup }
import ./hand { Reach }
import ./line { Lengths }
import ./trim { Preset, Trim }

// Flies on for some seconds, and returns the mood at the end of each.
fn moods(edit flown: Outing, seconds: Int, setup: Setup) -> List<Mood> {
  var seen = List<Mood>()
  for _ in 0..seconds {
    for _ in 0..10 { flown.advance_by(0.1, setup, Reach()) }
    seen.push(Mood.of(flown))
  }

  seen
}

// The moods of the minute after a steady climber is given another setup.
fn moods_after(setup: Setup) -> List<Mood> {
  var flown = Outing(Setup {})
  _ = moods(edit flown, 20, Setup {})
  moods(edit flown, 60, setup)
}

test "the kite as it comes climbs, and then holds steady" {
  var flown = Outing(Setup {})
  seen = moods(edit flown, 120, Setup {})
  expect seen[0] == :launched and seen[2] == :climbing
  expect seen[15..].all(mood => mood == :steady)
}

test "bowing the spars makes it swoop" {
  expect moods_after(Setup { trim: Trim { bow: 40 } })[15..].all(mood => mood == :swooping)
}

test "adding tail makes it sway, and cutting it short makes it swoop" {
  expect moods_after(Setup { trim: Trim { tail: 16 } })[8..].all(mood => mood == :swaying)
  expect moods_after(Setup { trim: Trim { tail: 2 } })[25..].all(mood => mood == :swooping)
}

test "sliding the knot to the nose makes it nod" {
  expect moods_after(Setup { trim: Trim { knot: -18 } })[15..].all(mood => mood == :nodding)
}

test "sliding the knot to the tail stalls it, and it recovers and stalls again" {
  seen = moods_after(Setup { trim: Trim { knot: 18 } })
  expect seen[5] == :stalled and seen[22] == :surging and seen[40] == :stalled
}

test "a dancer that's trimmed back calms down" {
  var flown = Outing(Setup {})
  expect moods(edit flown, 40, Setup { trim: Trim { bow: 40 } })[39] == :swooping
  expect moods(edit flown, 30, Setup {})[29] == :steady
}

test "when the wind dies it stalls, and ends in the grass" {
  seen = moods_after(Setup { wind: :still })
  expect seen[5] == :stalled and not seen.has(:surging) and seen[20..].all(mood => mood == :down)
}

test "with the knot at the nose it has less lift, and first sinks to a lower place" {
  expect moods_after(Setup { trim: Trim { knot: -20 } })[..5].has(:sinking)
}

test "it can be reeled all the way in without a crash, and is livelier there, as the advice says" {
  var flown = Outing(Setup {})
  _ = moods(edit flown, 20, Setup {})
  expect moods(edit flown, 70, Setup { lengths: 10 })[40..]
    .all(mood => mood is :swaying | :swooping)
}

test "the rascal dances, and stays up for a minute" {
  seen = moods_after(Setup { trim: Preset.rascal.trim })
  expect seen.has(:swooping) and not seen.has(:down)
}

test "letting out all the line calms a dancer to a third of its swing" {
  var flown = Outing(Setup {})
  _ = moods(edit flown, 40, Setup { trim: Preset.dancer.trim })
  expect spread(flown.history.map(sample => sample.position.x)) > 15.0
  _ = moods(edit flown, 90, Setup { trim: Preset.dancer.trim, lengths: 40 })
  expect spread(flown.history.map(sample => sample.position.x)) < 5.0
    and flown.flight.status != :down
}

test "a deep bow and no tail together crash it" {
  expect moods_after(Setup { trim: Trim { bow: 50, tail: 0 } }).last() == :down
}

test "a climber on the shortest line stays up when all of it is let out" {
  var flown = Outing(Setup { lengths: 10 })
  _ = moods(edit flown, 20, Setup { lengths: 10 })
  expect moods(edit flown, 90, Setup { lengths: 40 }).last() == :steady
}

test "the kite as it comes stays up when it's reeled all the way in, half a minute later" {
  var flown = Outing(Setup {})
  _ = moods(edit flown, 33, Setup {})
  expect not moods(edit flown, 60, Setup { lengths: 10 }).has(:down)
}

type Breeze = Wind where it != :still
type Seconds = Int where 0 <= it <= 40

test "in any breeze, a climber can be reeled from any length to any other, and stays up" (
  wind: Breeze,
  from: Lengths,
  to: Lengths,
  start: Seconds,
) {
  set_time_limit(5m)
  var flown = Outing(Setup { wind, lengths: from })
  _ = moods(edit flown, start, Setup { wind, lengths: from })
  _ = moods(edit flown, 75, Setup { wind, lengths: to })
  expect flown.flight.status != :down and flown.flight.line.in_air.size == to
}

test "a climber stays up when the flyer turns the reel back on a short line" {
  // Each step is the lengths that are asked for, and the seconds until the next.
  (wind, steps) = each(
    (Wind.light, [(20, 27), (10, 23), (40, 30)]),
    (Wind.light, [(10, 35), (20, 6), (10, 30)]),
    (Wind.fresh, [(10, 26), (20, 2), (10, 30)]),
  )
  var flown = Outing(Setup { wind, lengths: steps[0].0 })
  for (lengths, seconds) in steps { _ = moods(edit flown, seconds, Setup { wind, lengths }) }
  expect flown.flight.status != :down
}

test "in any breeze, a climber stays up however often it's reeled in short and let out again" (
  wind: Breeze,
  seed: u64,
) {
  set_time_limit(10m)
  var flown = Outing(Setup { wind }), dice = random.new(seed)
  for _ in 0..15 {
    for lengths in [10 + dice.below(2), 11 + dice.below(30)] {
      _ = moods(edit flown, 1 + dice.below(if lengths < 12 { 30 } else { 8 }), Setup {
        wind,
        lengths,
      })
    }
  }

  _ = moods(edit flown, 20, Setup { wind, lengths: 10 })
  expect flown.flight.status != :down
}

test "a held kite is ready however long it waits, and is on its way up once it's let go" {
  var flown = Outing(Setup {})
  flown.launch_by_hand(Setup {})
  expect moods(edit flown, 20, Setup {}).all(mood => mood == :ready)
  flown.choose_pace(:run)
  expect moods(edit flown, 4, Setup {}) == [:launched, :launched, :climbing, :climbing]
}

test "only in still air does the advice for a kite in trouble point to running" {
  mood = each(Mood.sinking, Mood.stalled, Mood.down)
  pace = each(Pace.all)
  expect Wind.all.filter(wind => advice_for(mood, wind, pace, false).lower_ascii().contains("run"))
    == [:still]
}

test "in still air, the advice for a stalled or sinking kite is something that the flyer can do" {
  (pace, is_out_of_breath, words) = each(
    (Pace.stand, false, "Run, to make your own wind."),
    (Pace.walk, false, "Run, to make your own wind."),
    (Pace.run, false, "Keep running."),
    (Pace.stand, true, "Pull or reel in until you have your breath back."),
    (Pace.walk, true, "Pull or reel in until you have your breath back."),
  )
  expect advice_for(:sinking, :still, pace, is_out_of_breath) == words
  expect advice_for(:stalled, :still, pace, is_out_of_breath)
    == "Too little air is passing it. {words}"
}

test "no other advice depends on pace or breath" {
  (mood, wind) = (each(Mood.all), each(Wind.all))
  if wind == :still and mood is :stalled | :sinking { return }
  expect advice_for(mood, wind, each(Pace.all), each(false, true))
    == advice_for(mood, wind, :stand, false)
}
