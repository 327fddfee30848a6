import test_tabs { wait }
import ./helpers { Twin, open_field }
import ./rules/flight { Setup }

data FakeSpeaker {}

FakeSpeaker is Speaker {
  fn play(self, _hertz: F64, _gain: F64) {}
}

// The pitch and the gain that are playing a moment from now.
fn heard() -> (F64, F64) {
  wait(200ms)
  call = Speaker.play.calls.last() else panic("nothing has been played")
  (call.args.hertz, call.args.gain)
}

test "the hum stops when it's turned off, paused or hidden, and then comes back"
    with test_tabs, Speaker = FakeSpeaker {} {
  tab = open_field()
  wait(200ms)
  expect Speaker.play.calls.is_empty()
  tab.click("Hum")
  for button in ["Hum", "Pause"] {
    expect 0.02 < heard().1 <= 0.16
    tab.click(button)
    expect heard().1 == 0.0
    tab.click(button)
  }

  tab.hide()
  expect heard().1 == 0.0
  tab.show()
  expect 0.02 < heard().1 <= 0.16
}

test "the hum's pitch is 60 Hz, and 14 more for each meter a second of passing air"
    with test_tabs, Speaker = FakeSpeaker {} {
  set_time_limit(2m)
  var twin = Twin(Setup {})
  twin.tab.click("Hum")
  twin.fly(5)
  expect heard().0.is_near(60.0 + 14.0 * twin.outing.flight.airflow().passing.length(), 1e-6)
}
