import test_tabs { BrowserTab, becomes_true, css, wait }
import ./helpers { figure_in, is_paused, open_field, pace_in, text_of }

with test_tabs

fn breath_in(tab: BrowserTab) -> Int { figure_in(tab, "#breath") }
fn disabled_paces(tab: BrowserTab) -> List<Text> { tab.texts(css(".paces :disabled")) }

test "the buttons and the keys choose a pace, and only Walk and Run end a pause" {
  tab = open_field()
  expect pace_in(tab) == "Stand" and breath_in(tab) == 100
  how = each("click", "key", "capital")
  for (label, key) in [("Run", "r"), ("Walk", "w"), ("Stand", "s")] {
    tab.click("Pause")
    match how {
      "click" => tab.click(label)
      "key" => tab.press(key)
      else => tab.press("shift+{key}")
    }

    wait(500ms)
    expect pace_in(tab) == label and is_paused(tab) == (label == "Stand")
  }
}

test "the keys work whichever control has the focus, and leave the browser its own" {
  tab = open_field()
  for control in ["Tail", "Line to let out", "Dancer", "Pause", "Stand"] {
    for (label, key) in [("Run", "r"), ("Walk", "w"), ("Stand", "s")] {
      tab.press_in(control, key)
      expect pace_in(tab) == label
    }
  }

  tab.press("alt+r")
  expect pace_in(tab) == "Stand"
}

test "nothing that's pressed or held brings back a run until there's breath and a new press" {
  set_time_limit(2m)
  tab = open_field()
  tab.press_in("Run", "enter")
  tab.key_down("r")
  wait(20100ms)
  expect pace_in(tab) == "Walk" and tab.is_visible("Out of breath")
  expect disabled_paces(tab) == ["Run"]
  tab.key_repeat("r")
  tab.key_up("r")

  // Run had the focus when it was disabled, which mustn't deafen the page.
  tab.press("s")
  tab.click("Pause")
  tab.key_down("r")
  expect pace_in(tab) == "Stand" and is_paused(tab) and tab.is_visible("Out of breath")

  tab.press("w")
  wait(6100ms)
  tab.key_repeat("r")
  expect pace_in(tab) == "Walk" and disabled_paces(tab).is_empty()
  tab.key_up("r")
  tab.press("r")
  expect pace_in(tab) == "Run"
}

test "a kite that's down leaves only Stand, and a launch starts at rest with full breath" {
  set_time_limit(2m)
  tab = open_field()
  tab.click("Still")
  tab.click("Run")
  expect becomes_true(60s, () => tab.is_visible("Launch again"))
  tab.click("Pause")
  tab.press("w")
  tab.press("r")
  expect pace_in(tab) == "Stand" and disabled_paces(tab) == ["Walk", "Run"] and is_paused(tab)
  expect breath_in(tab) < 100

  tab.click("Launch again")
  expect pace_in(tab) == "Stand" and disabled_paces(tab).is_empty() and breath_in(tab) == 100
}

test "pace and breath stay in view on a phone, below the picture, and a laptop needs no scrolling" {
  tab = open_field()
  tab.resize(390, 800)
  for _ in 0..2 {
    sky = tab.bounding_box(css("#sky"))
    expect sky.y == 0.0
    for box in tab.bounding_boxes(css(".paces button, .breath")) {
      expect box.y >= sky.height and box.y + box.height < 800.0 and box.x + box.width <= 390.0
    }

    // This scrolls to the foot of the page.
    tab.click("Light")
  }

  tab.resize(1280, 800)
  for box in tab.bounding_boxes(css("main, button, input, canvas, .gauges")) {
    expect box.y >= 0.0 and box.y + box.height <= 800.0 and box.x + box.width <= 1280.0
  }
}
