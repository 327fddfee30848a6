// The reel: when it turns, how fast, and why it's waiting if it doesn't.
import ./air { Wind }
import ./bead { Bead }
import ./line { Lengths, Line, notches_per_length }
import ./sail { Airflow }
import ./status { Status }
import ./trim { Preset, Trim }

// The reel's three paces, as the ticks that it takes for each notch. The first is two lengths a
// second.
const full_pace = 1
const towing_pace = 3
const creeping_pace = 10

// The reel gives line only while it's pulled this hard, so that loose line doesn't pile up.
const reel_friction = 20.0

// From this many degrees to the air, the flyer takes the kite to be on the brink of a stall.
const brink_angle = 22.0

// On fewer lengths than this, a kite has no room to recover from a swoop.
const short_line = 16

// Line that's wanted is said to be waiting once it has stood still for two seconds.
const patient_ticks = 600

pub table Holdup | words: Str {
  stall          | "the kite is stalled"
  slack          | "the line is slack"
  held           | "the kite is being held"
}

// What the flyer goes by in choosing the reel's pace. `wind` is the chosen one, even in a gust.
pub data Conditions { status: Status, airflow: Airflow, trim: Trim, wind: Wind }

// `ticks_waited` is how long the reel has stood while more lengths were wanted, or while a held
// kite had too many.
pub type Reel { pub readonly ticks_since_notch: Size = 0, pub readonly ticks_waited: Size = 0 }

pub fn Reel.new() -> Reel { Reel {} }

// Moves on by one tick, in which it turns by a notch or stands.
pub fn Reel.advance(
  edit self,
  edit line: Line,
  wanted: Lengths,
  hand: Bead,
  conditions: Conditions,
) {
  notches = line.notches_in_air()
  if pace_for(line.in_air.size, wanted, conditions) is some(pace)
      and @ticks_since_notch + 1 >= pace {
    turn(edit line, wanted, hand)
  }

  has_stood = line.notches_in_air() == notches
  is_waiting = has_stood and is_reel_wanted(line.in_air.size, wanted, conditions.status)
  @ticks_since_notch = if has_stood { @ticks_since_notch + 1 } else { 0 }
  @ticks_waited = if is_waiting { @ticks_waited + 1 } else { 0 }
}

// Why the reel isn't doing what's wanted, if it has been waiting.
pub fn Reel.holdup(self, status: Status, is_stalled: Bool) -> Holdup? {
  if @ticks_waited < patient_ticks { return none }
  if status == :held { :held } else if is_stalled { :stall } else { :slack }
}

// Whether a reel that stands counts as waiting. Only a friend can hold up line that's coming in.
pub fn is_reel_wanted(in_air: Int, wanted: Lengths, status: Status) -> Bool {
  in_air < wanted or (status == :held and in_air > wanted)
}

// This is none if the reel mustn't turn at all.
fn pace_for(in_air: Int, wanted: Lengths, conditions: Conditions) -> Int? {
  match conditions.status {
    :held => none
    :flying => pace_in_flight(in_air, wanted, conditions)
    :down => full_pace
  }
}

fn pace_in_flight(in_air: Int, wanted: Lengths, conditions: Conditions) -> Int? {
  is_coming_in = in_air > wanted
  is_breezy = conditions.wind != :still

  // More line would drop a stalled kite.
  if conditions.airflow.is_stalled() and not is_coming_in { return none }
  if is_breezy and is_climber_on_short_line(conditions.trim, in_air) { return creeping_pace }

  // A kite that's wound in fast against a breeze is towed overhead, and falls.
  if is_coming_in {
    return if is_breezy { towing_pace } else { full_pace }
  }

  // Letting line out steepens a kite's angle to the air.
  if conditions.airflow.angle.abs() > brink_angle { creeping_pace } else { full_pace }
}

// Reeling such a kite fast, even just at the slow turns of its swoop, can feed that until it
// crashes. Other trims are meant to dart, and take that risk so as not to have a slow reel.
fn is_climber_on_short_line(trim: Trim, in_air: Int) -> Bool {
  trim == Preset.climber.trim and in_air < short_line
}

// Turns the reel by one notch, toward having `wanted` lengths in the air.
fn turn(edit line: Line, wanted: Lengths, hand: Bead) {
  claim (line.in_air.size - wanted).abs() <= (old line.in_air.size - wanted).abs()
  claim (line.notches_in_air() - old line.notches_in_air()).abs() <= 1
  claim if old line.in_air.size > wanted { line.notches_in_air() == old line.notches_in_air() - 1 }
  claim if old line.in_air.size < wanted and old line.pull_at_hand().tension > 20.0 {
    line.notches_in_air() == old line.notches_in_air() + 1
  }

  // It adds or takes a length only at the hand, and leaves the rest of the line just as it was.
  claim identical(line.knot(), old line.knot())
  claim every from_kite in 1..=min(line.in_air.size, old line.in_air.size) {
    identical(
      line.in_air[line.in_air.size - from_kite],
      (old line.in_air)[old line.in_air.size - from_kite],
    )
  }

  is_short = line.notches_in_air() < wanted * notches_per_length
  if line.in_air.size > wanted {
    line.wind_in()
  } else if is_short and line.pull_at_hand().tension > reel_friction {
    line.let_out(hand)
  }
}
