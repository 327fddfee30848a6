import ./bead { tick }
import ./flight { Flight, Setup }
import ./hand { Reach }
import ./trim { Trim }

pub type Tenths = Int where -10 <= it <= 10

pub const calm = Setup { wind: :still, trim: Trim { tail: 0 } }

pub fn fly(edit flight: Flight, seconds: F64, setup: Setup, reach: Reach = Reach()) {
  for _ in 0..(seconds / tick).round().to_int_clamped() { flight.advance(setup, reach) }
}

pub fn settled(setup: Setup) -> Flight {
  var flight = Flight(setup)
  fly(edit flight, 25.0, setup)
  flight
}

pub fn reach_of(pull: Tenths, step: Tenths) -> Reach {
  Reach(pull: F64(pull) / 10.0, step: F64(step) / 10.0)
}
