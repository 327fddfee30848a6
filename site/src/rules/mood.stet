// Puts a name to how the kite is flying, from where it has lately been.
import ./air { Wind }
import ./outing { Outing, Sample }
import ./runner { Pace }

pub table Mood | label: Str          | advice: Str {
  ready        | "Ready"             | "Walk or run, and your friend will let go. On a short line, a tug will do."
  launched     | "Up it goes"        | "It's finding the air."
  climbing     | "Climbing"          | "The air is getting under the paper."
  steady       | "Holding steady"    | "Tug it, or change the trim. A short line makes it livelier."
  swaying      | "Swaying"           | "It weaves from side to side, like a boat at anchor."
  swooping     | "Swooping"          | "Less bow or a little more tail would calm it."
  nodding      | "Nodding"           | "The air comes so nearly edge on that the paper flaps."
  surging      | "Surging"           | "It soars until the air breaks away, drops, and tries again."
  stalled      | "Stalled"           | "The air meets it too squarely. It needs more wind, or the knot nearer its nose."
  sinking      | "Sinking"           | "Pull or reel in, to make your own wind."
  down         | "Down in the grass" | "No harm done. Paper and bamboo bounce."
}

pub fn advice_for(mood: Mood, wind: Wind, pace: Pace, is_out_of_breath: Bool) -> Text {
  if wind != :still { return mood.advice }
  match mood {
    :ready => "Run, and your friend will let go."
    :stalled => "Too little air is passing it. {way_to_make_wind(pace, is_out_of_breath)}"
    :sinking => way_to_make_wind(pace, is_out_of_breath)
    :down => "Launch by hand, and run to make your own wind."
    else => mood.advice
  }
}

table way_to_make_wind(pace: Pace, is_out_of_breath: Bool) -> Str {
  _    | true  => "Pull or reel in until you have your breath back."
  :run | false => "Keep running."
  _    | false => "Run, to make your own wind."
}

// In meters: the widths of a sway and a swoop, and the rise in two seconds that counts as a climb.
const sway_width = 3.5
const swoop_width = 10.0
const climb_height = 1.2

// The degrees by which the nose has to dip for a nod.
const nod_depth = 8.0

pub fn Mood.of(outing: Outing) -> Mood {
  claim (result == :down) == (outing.flight.status == :down)
  claim (result == :ready) == (outing.flight.status == :held)

  match outing.flight.status {
    :held => :ready
    :flying => mood_in_flight(outing)
    :down => :down
  }
}

fn mood_in_flight(outing: Outing) -> Mood {
  if outing.flight.seconds_aloft() < 2 { return :launched }
  if is_mostly_stalled(outing.recent(1)) { return :stalled }

  width = spread(outing.recent(8).map(sample => sample.position.x))
  if width > swoop_width { return :swooping }
  if width > sway_width { return :swaying }

  rise = rise_over(outing.recent(2))
  if rise > climb_height {
    return if has_left_a_stall(outing.history) { :surging } else { :climbing }
  }

  if rise < -climb_height { return :sinking }
  if is_nodding(outing.recent(4)) { :nodding } else { :steady }
}

fn is_mostly_stalled(samples: [Sample]) -> Bool {
  samples.count(sample => sample.is_stalled) * 2 > samples.size
}

// A moment's stall, as at a launch or in a tug, doesn't count.
fn has_left_a_stall(samples: [Sample]) -> Bool {
  samples.count(sample => sample.is_stalled) > 2 * outing.samples_a_second
}

// The nose has dipped in both halves of the samples, so it wasn't just one tug.
fn is_nodding(samples: [Sample]) -> Bool {
  half = samples.size / 2
  has_dip(samples[..half]) and has_dip(samples[half..])
}

fn has_dip(samples: [Sample]) -> Bool {
  var highest = -90.0
  for sample in samples {
    if sample.pitch < highest - nod_depth { return true }
    highest = max(highest, sample.pitch)
  }

  false
}

fn spread(values: [F64]) -> F64 { (values.max() else 0.0) - (values.min() else 0.0) }

fn rise_over(samples: [Sample]) -> F64 {
  first = samples.first() else return 0.0
  samples[samples.size - 1].position.y - first.position.y
}
