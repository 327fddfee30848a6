import test_tabs { css }
import ./helpers { Twin, figure_in, text_of, wild }
import ./rules/bridle { Leg }

with test_tabs

fn whole(value: F64) -> Int { value.round().to_int_clamped() }

fn cord_words(tension: F64) -> Text {
  if tension == 0.0 { "slack" } else { "{whole(tension.ceil())} N" }
}

test "every gauge shows the flight's own figure, through slack cords, a backed kite and a stall" {
  set_time_limit(2m)
  var twin = Twin(wild), angles = List<Int>(), lone_slack_cords = Set<Leg>()
  tab = twin.tab
  for frames in [14, 7, 6, 9, 7, 7] {
    twin.fly(frames)
    flight = twin.outing.flight
    angle = whole(flight.airflow().angle)
    expect text_of(tab, "#angle") == "{angle}°"
    expect (tab.count(css("#angle.stalled")) == 1) == (angle.abs() > 28)
    expect figure_in(tab, "#height") == whole(flight.disk.position.y)
    expect figure_in(tab, "#at-hand") == whole(flight.line.in_air[0].pull.tension)
    expect figure_in(tab, "#at-kite") == whole(flight.line.in_air[19].pull.tension)

    words = Leg.all.map(leg => cord_words(flight.pull_of(leg).tension))
    expect tab.texts(css(".legs dd")) == words
    expect tab.texts(css(".legs dd.slack")) == words.filter(word => word == "slack")

    angles.push(angle)
    if Leg.all.filter(leg => flight.pull_of(leg).tension == 0.0) is [leg] {
      lone_slack_cords.add(leg)
    }
  }

  // These keep the test honest if the flight is retuned.
  expect angles.any(angle => angle < -10) and angles.any(angle => angle > 28)
  expect lone_slack_cords.size == 3
}
