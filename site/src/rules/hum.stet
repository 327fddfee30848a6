// The note of the hummer, a ribbon on a bow that such kites carry. The passing air plays it.
import ./flight { Flight, Setup }

// `loudness` is from 0 to 1.
pub data Hum { hertz: F64, loudness: F64 }

// The ribbon is silent below the first airspeed, and at its loudest from the second.
const quietest_speed = 2.0
const loudest_speed = 12.0

pub fn Hum.of(flight: Flight) -> Hum {
  claim if flight.status == :down { result.loudness == 0.0 }

  speed = flight.airflow().passing.length()
  share = ((speed - quietest_speed) / (loudest_speed - quietest_speed)).clamp(0.0, 1.0)
  Hum { hertz: 60.0 + 14.0 * speed, loudness: if flight.status == :down { 0.0 } else { share } }
}

test "more air makes a higher and louder hum, and still air makes none" {
  light = Hum.of(Flight(Setup { wind: :light }))
  fresh = Hum.of(Flight(Setup { wind: :fresh }))
  expect light.hertz < fresh.hertz and 0.0 < light.loudness < fresh.loudness
  expect Hum.of(Flight(Setup { wind: :still })).loudness == 0.0
}
