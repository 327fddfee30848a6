// The state of the page: what the flyer has chosen, and the flight that follows from it.
import ./paint/camera { Camera }
import ./rules/flight { Setup }
import ./rules/hand { Reach }
import ./rules/outing { Outing }

pub var setup = Setup {}
pub var outing = Outing(Setup {})
pub var camera = Camera(Outing(Setup {}))

task fly {
  var last_frame = await Window.next_frame()
  loop {
    now = await Window.next_frame()
    seconds = (now - last_frame) / 1000.0
    last_frame = now
    @outing.advance_by(seconds, @setup, Reach())
    @camera.follow(@outing, seconds)
  }
}
