// Plays the kite's hum, once it's asked for.
import browser
import ./field
import ./rules/hum { Hum }

const full_volume = 0.16

// The seconds in which the sound glides to a new pitch or volume.
const glide = 0.08

data Hummer { context: AudioContext, reed: OscillatorNode, volume: GainNode }

pub var is_on = false

// A browser allows sound only after a click or a key press, so this is made when it's first wanted.
var hummer: Hummer? = none

pub fn toggle() {
  if @hummer is none and window.supports("AudioContext") { @hummer = new_hummer() }
  @is_on = not @is_on and @hummer is not none
}

fn new_hummer() -> Hummer {
  context = AudioContext()
  reed = OscillatorNode(context, type: :sawtooth)
  muffler = BiquadFilterNode(context, q: 3.0, frequency: 480.0, type: :lowpass)
  volume = GainNode(context, gain: 0.0)
  reed.connect(muffler)
  muffler.connect(volume)
  volume.connect(context.destination)
  reed.start()
  Hummer { context, reed, volume }
}

// A test can't hear, so it puts its own speaker here. `gain` is from 0 to 1.
pub port Speaker {
  play(hertz: F64, gain: F64)
}

pub data BrowserSpeaker {}

pub BrowserSpeaker is Speaker {
  fn play(self, hertz: F64, gain: F64) {
    Hummer { context, reed, volume } = sound.hummer else panic("it's made before anything plays")
    reed.frequency.set_target_at_time(hertz, context.current_time, glide)
    volume.gain.set_target_at_time(gain, context.current_time, glide)
  }
}

// This goes by the clock and not by frames, so that it's still there to silence a hidden tab.
task play {
  run while @hummer is not none

  loop {
    note = Hum.of(field.outing.flight)
    is_heard = @is_on and not field.is_paused and Window.is_visible()
    Speaker.play(note.hertz, if is_heard { note.loudness * full_volume } else { 0.0 })
    await sleep(50ms)
  }
}
