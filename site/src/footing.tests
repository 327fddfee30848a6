import test_tabs { BrowserTab, becomes_true, css, wait }
import ./helpers {
  advice_in, figure_in, holdup_in, is_paused, mood_in, open_field, pace_in, text_of,
}

with test_tabs

fn breath_in(tab: BrowserTab) -> Int { figure_in(tab, "#breath") }
fn disabled_paces(tab: BrowserTab) -> List<Text> { tab.texts(css(".paces :disabled")) }

test "the buttons and the keys choose a pace, and only Walk and Run end a pause" {
  tab = open_field()
  expect pace_in(tab) == "Stand" and breath_in(tab) == 100
  how = each("click", "key", "capital")
  for (label, key) in [("Run", "r"), ("Walk", "w"), ("Stand", "s")] {
    tab.click("Pause")
    match how {
      "click" => tab.click(label)
      "key" => tab.press(key)
      else => tab.press("shift+{key}")
    }

    wait(500ms)
    expect pace_in(tab) == label and is_paused(tab) == (label == "Stand")
  }
}

test "the keys work whichever control has the focus, and leave the browser its own" {
  tab = open_field()
  for control in ["Tail", "Line to let out", "Dancer", "Pause", "Stand"] {
    for (label, key) in [("Run", "r"), ("Walk", "w"), ("Stand", "s")] {
      tab.press_in(control, key)
      expect pace_in(tab) == label
    }
  }

  tab.press("alt+r")
  expect pace_in(tab) == "Stand"
}

test "nothing that's pressed or held brings back a run until there's breath and a new press" {
  set_time_limit(2m)
  tab = open_field()
  tab.press_in("Run", "enter")
  tab.key_down("r")
  wait(20100ms)
  expect pace_in(tab) == "Walk" and tab.is_visible("Out of breath")
  expect disabled_paces(tab) == ["Run"]
  tab.key_repeat("r")
  tab.key_up("r")

  // Run had the focus when it was disabled, which mustn't deafen the page.
  tab.press("s")
  tab.click("Pause")
  tab.key_down("r")
  expect pace_in(tab) == "Stand" and is_paused(tab) and tab.is_visible("Out of breath")

  tab.press("w")
  wait(6100ms)
  tab.key_repeat("r")
  expect pace_in(tab) == "Walk" and disabled_paces(tab).is_empty()
  tab.key_up("r")
  tab.press("r")
  expect pace_in(tab) == "Run"
}

test "a kite that's down leaves only Stand, and a launch starts at rest with full breath" {
  set_time_limit(2m)
  tab = open_field()
  tab.click("Still")
  tab.click("Run")
  expect becomes_true(60s, () => tab.is_visible("Launch again"))
  tab.click("Pause")
  tab.press("w")
  tab.press("r")
  expect pace_in(tab) == "Stand" and disabled_paces(tab) == ["Walk", "Run"] and is_paused(tab)
  expect breath_in(tab) < 100

  tab.click("Launch again")
  expect pace_in(tab) == "Stand" and disabled_paces(tab).is_empty() and breath_in(tab) == 100
}

test "pace and breath stay in view on a phone, below the picture, and a laptop needs no scrolling" {
  tab = open_field()
  tab.resize(390, 800)
  for _ in 0..2 {
    sky = tab.bounding_box(css("#sky"))
    expect sky.y == 0.0
    for box in tab.bounding_boxes(css(".paces button, .breath")) {
      expect box.y >= sky.height and box.y + box.height < 800.0 and box.x + box.width <= 390.0
    }

    // This scrolls to the foot of the page.
    tab.click("Light")
  }

  tab.resize(1280, 800)
  for box in tab.bounding_boxes(css("main, button, input, canvas, .gauges")) {
    expect box.y >= 0.0 and box.y + box.height <= 800.0 and box.x + box.width <= 1280.0
  }
}

// A tab whose kite has been in the friend's hands for three seconds.
fn open_ready(wind: Str, preset: Str = "Climber") -> BrowserTab {
  tab = open_field()
  tab.click(preset)
  tab.click(wind)
  tab.click("Launch by hand")
  wait(3s)
  tab
}

fn times_in(tab: BrowserTab) -> List<Text> { tab.texts(css(".times dd")) }

test "a held kite waits, and so does its reel, until it's launched by hand on the new line" {
  set_time_limit(2m)
  tab = open_ready("Still")
  wait(17s)
  expect mood_in(tab) == "Ready" and advice_in(tab) == "Run, and your friend will let go."
  expect text_of(tab, "#height") == "3 m" and times_in(tab) == ["0 s", "–"]

  lengths = each(30, 12)
  tab.type("Line to let out", "{lengths}")
  wait(1800ms)
  expect holdup_in(tab) == ""
  wait(1200ms)
  expect text_of(tab, "#lengths") == "20 in the air + 20 on the reel = 40"
  expect holdup_in(tab) == "Waiting: the kite is being held"

  tab.click("Launch by hand")
  for _ in 0..2 {
    expect figure_in(tab, "#lengths") == lengths
      and holdup_in(tab) == ""
      and mood_in(tab) == "Ready"
    wait(3s)
  }
}

test "on forty lengths a tug doesn't make the friend let go, and a walk does" {
  set_time_limit(2m)
  tab = open_field()
  tab.type("Line to let out", "40")
  tab.click("Launch by hand")
  wait(5s)
  expect mood_in(tab) == "Ready"
  expect advice_in(tab)
    == "Walk or run, and your friend will let go. On a short line, a tug will do."
  tab.click("Tug")
  wait(5s)
  expect mood_in(tab) == "Ready"
  tab.click("Walk")
  wait(6s)
  expect mood_in(tab) == "Climbing"
}

test "a run lifts the kite until breath gives out, and a walk alone doesn't beat that" {
  set_time_limit(3m)
  tab = open_ready("Still")
  tab.click("Run")
  wait(300ms)
  expect mood_in(tab) == "Ready"
  wait(1700ms)
  expect mood_in(tab) == "Up it goes"
  wait(8s)
  expect breath_in(tab) == 50 and tab.attribute(css("progress"), "value") == "50"
  expect figure_in(tab, "#height") > 15 and times_in(tab) == ["9 s", "9 s"]

  wait(9900ms)
  expect pace_in(tab) == "Run" and not tab.is_visible("Out of breath")
  wait(200ms)
  expect pace_in(tab) == "Walk" and tab.is_visible("Out of breath")
  wait(4900ms)
  tab.press("r")
  expect pace_in(tab) == "Walk" and tab.is_disabled("Run")
  wait(1100ms)
  expect pace_in(tab) == "Walk"
    and not tab.is_disabled("Run")
    and not tab.is_visible("Out of breath")

  expect becomes_true(23s, () => mood_in(tab) == "Down in the grass")
  best = text_of(tab, "#aloft")
  wait(3s)
  expect pace_in(tab) == "Stand" and times_in(tab) == [best, best] and figure_in(tab, "#best") > 30
  expect advice_in(tab) == "Launch by hand, and run to make your own wind."

  tab.click("Launch by hand")
  wait(3s)
  expect mood_in(tab) == "Ready" and times_in(tab) == ["0 s", best]
  tab.click("Walk")
  expect becomes_true(10s, () => mood_in(tab) == "Down in the grass")
  expect text_of(tab, "#best") == best
}

test "a nodder sets a record by turns of walking and running, until a breeze is chosen in a pause" {
  set_time_limit(5m)
  tab = open_ready("Still", preset: "Nodder")
  tab.press("r")
  wait(10s)
  for _ in 0..30 {
    for (key, breath) in [("w", 60), ("r", 50)] {
      tab.press(key)
      wait(2s)
      expect breath_in(tab) == breath
    }
  }

  expect times_in(tab) == ["129 s", "129 s"]
  for button in ["Pause", "Light", "Still", "Pause"] { tab.click(button) }
  wait(3s)
  expect times_in(tab) == ["132 s", "129 s"]
}

test "a tug launches it in a breeze, and neither that flight nor Launch again is windless" {
  set_time_limit(3m)
  tab = open_ready("Steady")
  expect tab.count(css("#angle.stalled")) == 0
  tab.click("Tug")
  wait(200ms)
  expect mood_in(tab) == "Ready"
  wait(200ms)
  expect mood_in(tab) == "Up it goes"
  wait(20s)
  expect figure_in(tab, "#height") > 15 and times_in(tab) == ["20 s", "–"]

  tab.click("Still")
  expect becomes_true(40s, () => tab.is_visible("Launch again"))
  tab.click("Launch again")
  tab.click("Run")
  expect times_in(tab) == ["0 s", "–"]
  wait(5500ms)
  expect times_in(tab) == ["5 s", "–"]
}

test "breath and the times go by the flight's clock, in Slow and in a pause" {
  set_time_limit(2m)
  tab = open_ready("Still")
  tab.click("Slow")
  tab.click("Run")
  wait(8s)
  expect breath_in(tab) == 90 and times_in(tab) == ["1 s", "1 s"]
  tab.click("Pause")
  wait(10s)
  expect breath_in(tab) == 90 and times_in(tab) == ["1 s", "1 s"]
  for button in ["Pause", "Slow", "Stand"] { tab.click(button) }
  wait(1s)
  expect breath_in(tab) == 100
}

test "Launch by hand ends a pause, a run and a tug that was under way" {
  tab = open_field()
  tab.click("Run")
  wait(2s)
  for button in ["Tug", "Pause", "Launch by hand"] { tab.click(button) }
  expect not is_paused(tab) and pace_in(tab) == "Stand" and breath_in(tab) == 100
  wait(3s)
  expect mood_in(tab) == "Ready"
}

test "Launch by hand drops a drag that's under way, however that goes on and ends" {
  set_time_limit(2m)
  tab = open_field()
  tab.point_at(css("#sky"), 600.0, 200.0)
  tab.pointer_down()
  tab.point_at(css("#sky"), 600.0, 320.0)
  wait(1s)
  tab.press_in("Launch by hand", "enter")
  wait(1s)
  tab.point_at(css("#sky"), 600.0, 340.0)
  wait(2s)
  expect mood_in(tab) == "Ready"
  tab.pointer_up()
  wait(2s)
  expect mood_in(tab) == "Ready"
}

test "the record starts at the letting go, and Launch again keeps it, Slow and Hum, but no pause" {
  set_time_limit(3m)
  tab = open_ready("Still")
  tab.click("Run")
  wait(300ms)
  expect text_of(tab, "#best") == "–"
  wait(900ms)
  expect text_of(tab, "#best") == "0 s"
  wait(1m)
  expect times_in(tab) == ["35 s", "35 s"]

  for button in ["Slow", "Hum", "Pause", "Launch again"] { tab.click(button) }
  expect tab.texts(css(".toolbar [aria-pressed=true]")) == ["Slow", "Hum"]
  wait(9s)
  expect times_in(tab) == ["2 s", "35 s"]
}

test "a runner whose kite stalls in still air is told to keep running, and then to pull or reel in" {
  set_time_limit(2m)
  tab = open_field()
  for button in ["Soarer", "Still"] { tab.click(button) }
  tab.type("Line to let out", "10")
  tab.click("Launch by hand")
  wait(3s)
  tab.click("Run")
  wait(17s)
  expect mood_in(tab) == "Stalled"
  expect advice_in(tab) == "Too little air is passing it. Keep running."
  wait(5s)
  expect tab.is_visible("Out of breath")
  expect advice_in(tab)
    == "Too little air is passing it. Pull or reel in until you have your breath back."

  // That's a long piece of advice, and the mood's box has a fixed height.
  tab.click("Pause")
  for width in [390, 1280] {
    tab.resize(width, 800)
    (box, words) = (tab.bounding_box(css(".mood")), tab.bounding_box(css(".mood span")))
    expect words.y + words.height <= box.y + box.height
  }
}

test "a flyer who stands while the wind dies is told to run" {
  set_time_limit(2m)
  tab = open_field()
  wait(20s)
  tab.click("Still")
  wait(6s)
  expect mood_in(tab) == "Stalled"
  expect advice_in(tab) == "Too little air is passing it. Run, to make your own wind."
}

test "after a hard crash on a short line, the height never reads over 3 m" {
  set_time_limit(2m)
  (preset, wind, aloft) = each(("Nodder", "Steady", "10 s"), ("Rascal", "Fresh", "8 s"))
  tab = open_field()
  for button in [preset, wind] { tab.click(button) }
  tab.type("Line to let out", "10")
  tab.click("Launch by hand")
  wait(3s)
  tab.click("Run")
  expect becomes_true(30s, () => tab.is_visible("Launch again"))
  expect text_of(tab, "#aloft") == aloft
  for _ in 0..30 {
    wait(200ms)
    expect figure_in(tab, "#height") <= 3
  }
}

test "a flight whose gust was over before the friend let go still isn't windless" {
  set_time_limit(2m)
  tab = open_field()
  for button in ["Still", "Launch by hand"] { tab.click(button) }
  tab.press("g")
  wait(7s)
  tab.click("Run")
  expect becomes_true(40s, () => tab.is_visible("Launch again"))
  expect times_in(tab) == ["35 s", "–"]
}
