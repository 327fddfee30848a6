import ./air { Wind }
import ./flight { Setup }
import ./hand { Reach }
import ./trim { Preset, Trim }

// Flies on for some seconds, and returns the mood at the end of each.
fn moods(edit flown: Outing, seconds: Int, setup: Setup) -> List<Mood> {
  var seen = List<Mood>()
  for _ in 0..seconds {
    for _ in 0..10 { flown.advance_by(0.1, setup, Reach()) }
    seen.push(Mood.of(flown))
  }

  seen
}

// The moods of the minute after a steady climber is given another setup.
fn moods_after(setup: Setup) -> List<Mood> {
  var flown = Outing(Setup {})
  _ = moods(edit flown, 20, Setup {})
  moods(edit flown, 60, setup)
}

test "the kite as it comes climbs, and then holds steady" {
  var flown = Outing(Setup {})
  seen = moods(edit flown, 120, Setup {})
  expect seen[0] == :launched and seen[2] == :climbing
  expect seen[15..].all(mood => mood == :steady)
}

test "bowing the spars makes it swoop" {
  expect moods_after(Setup { trim: Trim { bow: 40 } })[15..].all(mood => mood == :swooping)
}

test "adding tail makes it sway, and cutting it short makes it swoop" {
  expect moods_after(Setup { trim: Trim { tail: 16 } })[8..].all(mood => mood == :swaying)
  expect moods_after(Setup { trim: Trim { tail: 2 } })[25..].all(mood => mood == :swooping)
}

test "sliding the knot to the nose makes it nod" {
  expect moods_after(Setup { trim: Trim { knot: -18 } })[15..].all(mood => mood == :nodding)
}

test "sliding the knot to the tail stalls it, and it recovers and stalls again" {
  seen = moods_after(Setup { trim: Trim { knot: 18 } })
  expect seen[5] == :stalled and seen[22] == :surging and seen[40] == :stalled
}

test "a dancer that's trimmed back calms down" {
  var flown = Outing(Setup {})
  expect moods(edit flown, 40, Setup { trim: Trim { bow: 40 } })[39] == :swooping
  expect moods(edit flown, 30, Setup {})[29] == :steady
}

test "when the wind dies it stalls, and ends in the grass" {
  seen = moods_after(Setup { wind: :still })
  expect seen[5] == :stalled and not seen.has(:surging) and seen[20..].all(mood => mood == :down)
}

test "with the knot at the nose it has less lift, and first sinks to a lower place" {
  expect moods_after(Setup { trim: Trim { knot: -20 } })[..5].has(:sinking)
}

test "it can be reeled all the way in without a crash, and is livelier there, as the advice says" {
  var flown = Outing(Setup {})
  _ = moods(edit flown, 20, Setup {})
  expect moods(edit flown, 70, Setup { lengths: 10 })[40..]
    .all(mood => mood is :swaying | :swooping)
}

test "the rascal dances, and stays up for a minute" {
  seen = moods_after(Setup { trim: Preset.rascal.trim })
  expect seen.has(:swooping) and not seen.has(:down)
}

test "letting out all the line calms a dancer to a third of its swing" {
  var flown = Outing(Setup {})
  _ = moods(edit flown, 40, Setup { trim: Preset.dancer.trim })
  expect spread(flown.history.map(sample => sample.position.x)) > 15.0
  _ = moods(edit flown, 90, Setup { trim: Preset.dancer.trim, lengths: 40 })
  expect spread(flown.history.map(sample => sample.position.x)) < 5.0
    and flown.flight.status != :down
}

test "a deep bow and no tail together crash it" {
  expect moods_after(Setup { trim: Trim { bow: 50, tail: 0 } }).last() == :down
}

test "a held kite is ready however long it waits, and is on its way up once it's let go" {
  var flown = Outing(Setup {})
  flown.launch_by_hand(Setup {})
  expect moods(edit flown, 20, Setup {}).all(mood => mood == :ready)
  flown.choose_pace(:run)
  expect moods(edit flown, 4, Setup {}) == [:launched, :launched, :climbing, :climbing]
}

test "only in still air does the advice for a kite in trouble point to running" {
  mood = each(Mood.sinking, Mood.stalled, Mood.down)
  pace = each(Pace.all)
  expect Wind.all.filter(wind => advice_for(mood, wind, pace, false).lower_ascii().contains("run"))
    == [:still]
}

test "in still air, the advice for a stalled or sinking kite is something that the flyer can do" {
  (pace, is_out_of_breath, words) = each(
    (Pace.stand, false, "Run, to make your own wind."),
    (Pace.walk, false, "Run, to make your own wind."),
    (Pace.run, false, "Keep running."),
    (Pace.stand, true, "Pull or reel in until you have your breath back."),
    (Pace.walk, true, "Pull or reel in until you have your breath back."),
  )
  expect advice_for(:sinking, :still, pace, is_out_of_breath) == words
  expect advice_for(:stalled, :still, pace, is_out_of_breath)
    == "Too little air is passing it. {words}"
}

test "no other advice depends on pace or breath" {
  (mood, wind) = (each(Mood.all), each(Wind.all))
  if wind == :still and mood is :stalled | :sinking { return }
  expect advice_for(mood, wind, each(Pace.all), each(false, true))
    == advice_for(mood, wind, :stand, false)
}
