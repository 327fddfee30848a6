import test_tabs { BrowserTab, css, open_blank_tab, open_tab, wait }
import ./helpers {
  advice_in, figure_in, hardest_pull, is_paused, is_pressed, mood_in, open_field, open_steady,
  open_touch_screen, text_of,
}

with test_tabs

test "the page opens on a blue sky over a green field" {
  tab = open_tab("/")
  box = tab.bounding_box(css("#sky"))
  sky = tab.color_at(css("#sky"), 5.0, 5.0)
  grass = tab.color_at(css("#sky"), 5.0, box.height - 5.0)
  expect sky.b > sky.g > sky.r and grass.g > grass.r > grass.b
}

test "the kite climbs and settles, and the gauges agree with each other" {
  tab = open_field()
  expect mood_in(tab) == "Up it goes" and figure_in(tab, "#height") == 16
  wait(3500ms)
  expect mood_in(tab) == "Climbing"
  wait(17s)
  expect mood_in(tab) == "Holding steady"
  expect 21 <= figure_in(tab, "#height") <= 23 and 9 <= figure_in(tab, "#angle") <= 15

  // The kite also holds up the line. At a slope of 55 degrees that's 20 N, less 5 N that the wind
  // carries.
  expect 12 <= figure_in(tab, "#at-kite") - figure_in(tab, "#at-hand") <= 18
  expect not tab.is_visible("Launch again")
}

test "README.md's first flight goes as it's shown, even for someone who dawdles" {
  set_time_limit(5m)
  dawdle = each(0s, 4s)
  tab = open_field()
  expect mood_in(tab) == "Up it goes"
  wait(20s + dawdle)
  expect mood_in(tab) == "Holding steady"
  for (button, pause, mood) in [("Tug", 15s, "Holding steady"), ("Dancer", 25s, "Swooping")] {
    tab.click(button)
    wait(pause + dawdle)
    expect mood_in(tab) == mood
  }

  for button in ["Climber", "Still", "Launch by hand"] { tab.click(button) }
  wait(dawdle)
  expect mood_in(tab) == "Ready" and advice_in(tab) == "Run, and your friend will let go."
  tab.click("Run")
  wait(21s + dawdle)
  expect tab.is_visible("Out of breath")
  wait(20s)
  expect mood_in(tab) == "Down in the grass" and text_of(tab, "#best") == "35 s"
}

test "a tap, the button, Space, the down arrow and a drag each pull on the line" {
  set_time_limit(3m)
  tab = open_steady()
  expect hardest_pull(tab) < 105
  match each("tap", "button", "space", "arrow", "drag") {
    "tap" => tab.click(css("#sky"))
    "button" => tab.click("Tug")
    "space" => tab.press("space")
    "arrow" => tab.key_down("down")
    else => {
      tab.point_at(css("#sky"), 600.0, 200.0)
      tab.pointer_down()
      tab.point_at(css("#sky"), 600.0, 320.0)
    }
  }

  expect hardest_pull(tab) > 140
}

test "Space still tugs after a button has been clicked, and doesn't press that again" {
  tab = open_steady()
  tab.click("Hum")
  tab.press("space")
  expect hardest_pull(tab) > 140 and is_pressed(tab, "Hum")
}

test "Space doesn't press a button again after a finger has tapped it" {
  tab = open_field()
  tab.tap("Slow")
  tab.press("space")
  expect is_pressed(tab, "Slow")
}

test "a button keeps the focus if the keyboard pressed it, and never if a mouse or a finger did" {
  set_time_limit(2m)
  tab = open_field()
  for label in ["Tug", "Slow", "Pause", "Hum", "Dancer", "Fresh"] {
    tab.click(label)
    expect not tab.is_focused(label)
    tab.tap(label)
    expect not tab.is_focused(label)
    tab.press_in(label, "enter")
    expect tab.is_focused(label)
  }
}

test "a touch that's interrupted lets go of the line without tugging it" {
  tab = open_touch_screen(1280, 800)
  wait(18s)
  tab.finger_down(css("#sky"), 300.0, 200.0)
  expect tab.count(css("#sky.held")) == 1
  tab.cancel_touch()
  expect tab.count(css("#sky.held")) == 0 and hardest_pull(tab) < 105
}

// How far down the chart a line of this color is at `x`, as a share of the chart's height.
fn depth_of_plot(tab: BrowserTab, x: F64, is_hand: Bool) -> F64 {
  box = tab.bounding_box(css("#pulls"))
  for y in 0..box.height.to_int_clamped() {
    color = tab.color_at(css("#pulls"), x, F64(y))
    if color.a > 200 and (color.b > color.r) == is_hand { return F64(y) / box.height }
  }

  panic("the chart has no such line")
}

test "the chart draws each pull at the height that its gauge gives, out of 240 N" {
  tab = open_steady()
  edge = tab.bounding_box(css("#pulls")).width - 3.0
  for (gauge, is_hand) in [("#at-hand", true), ("#at-kite", false)] {
    expect depth_of_plot(tab, edge, is_hand).is_near(1.0 - F64(figure_in(tab, gauge)) / 240.0, 0.05)
  }
}

test "a pause holds the kite where it is, until the line is tugged" {
  tab = open_field()
  tab.click("Pause")
  wait(5s)
  expect figure_in(tab, "#height") == 16 and is_paused(tab)
  tab.click("Tug")
  wait(4s)
  expect figure_in(tab, "#height") > 19 and not is_paused(tab)
}

test "in slow motion, the two seconds of the launch take eight" {
  tab = open_field()
  tab.click("Slow")
  wait(7500ms)
  expect mood_in(tab) == "Up it goes"
  wait(2s)
  expect mood_in(tab) == "Climbing"
}

test "someone who asks for less motion gets a still picture at first" {
  tab = open_blank_tab()
  tab.set_reduced_motion(true)
  tab.visit("/")
  tab.set_frame_rate(10)
  wait(4s)
  expect figure_in(tab, "#height") == 16
  tab.click("Pause")
  wait(4s)
  expect figure_in(tab, "#height") > 19
}

test "the hum is off until it's asked for, and can be turned off again" {
  tab = open_field()
  for is_on in [false, true, false] {
    wait(300ms)
    expect is_pressed(tab, "Hum") == is_on
    tab.click("Hum")
  }
}

test "the page fits a phone, a tablet and a small laptop" {
  tab = open_field()
  for (width, height) in [
    (340, 640), (390, 800), (672, 800), (844, 390), (900, 700), (1024, 700), (1160, 650),
  ] {
    tab.resize(width, height)
    wait(200ms)
    expect not tab.overflows_horizontally(css("html"))
    expect not tab.overflows_horizontally(css(".gauges"))
    expect not tab.overflows_horizontally(css(".times"))
    expect not tab.overflows_horizontally(css(".footing"))
    expect not tab.bounding_box(css("header")).overlaps(tab.bounding_box(css(".toolbar")))
    expect tab.bounding_box(css("#sky")).height > 300.0
  }
}

test "nothing that someone clicks or types breaks the page" {
  set_time_limit(3m)
  open_field().run_random_steps(40)
}
