import sim { always }
import test_tabs { BrowserTab, becomes_true, css, wait }
import ./helpers {
  advice_in, figure_in, hardest_pull, holdup_in, is_paused, mood_in, open_field, open_steady,
  open_touch_screen, text_of,
}
import ./paint/camera { Point }

with test_tabs

fn slider_words(tab: BrowserTab) -> List<Text> { tab.texts(css(".slider small")) }
fn pressed(tab: BrowserTab) -> List<Text> { tab.texts(css("aside [aria-pressed=true]")) }

test "each slider says where it is, and a preset is marked only while the trim matches it" {
  tab = open_field()
  expect slider_words(tab) == ["at the middle mark", "5 cm deep", "5 ribbons", "20 lengths"]
  expect pressed(tab) == ["Climber", "Steady"]

  tab.type("Bridle knot", "-7")
  tab.type("Bow of the spars", "0")
  tab.type("Tail", "1")
  tab.type("Line to let out", "33")
  tab.click("Fresh")
  expect slider_words(tab) == ["7 cm toward the nose", "flat", "1 ribbon", "33 lengths"]
  expect pressed(tab) == ["Fresh"]

  tab.click("Soarer")
  expect slider_words(tab) == ["18 cm toward the tail", "5 cm deep", "5 ribbons", "33 lengths"]
  expect tab.value("Bridle knot") == "18" and pressed(tab) == ["Soarer", "Fresh"]
}

test "the reel takes time, and its two counts make forty on the way out and in" {
  set_time_limit(2m)
  tab = open_field()
  expect text_of(tab, "#lengths") == "20 in the air + 20 on the reel = 40"
  var counts = Set<Int>()
  for (wanted, pause) in [(26, 400ms), (15, 900ms)] {
    tab.type("Line to let out", "{wanted}")
    for _ in 0..20 {
      wait(pause)
      in_air = figure_in(tab, "#lengths")
      counts.add(in_air)
      expect text_of(tab, "#lengths") == "{in_air} in the air + {40 - in_air} on the reel = 40"
      expect tab.count(css(".tally .in-air")) == in_air
    }

    expect figure_in(tab, "#lengths") == wanted
  }

  expect counts.size >= 10
}

test "a climber's line creeps in below sixteen lengths, and that of any other trim doesn't" {
  set_time_limit(3m)
  (bow, in_air) = each(("5", 14), ("6", 10))
  tab = open_field()
  tab.type("Bow of the spars", bow)
  wait(20s)
  tab.type("Line to let out", "10")
  wait(16s)
  expect figure_in(tab, "#lengths") == in_air
  wait(19s)
  expect figure_in(tab, "#lengths") == 10
}

test "a climber's line creeps out up to sixteen lengths, and that of any other trim doesn't" {
  set_time_limit(3m)
  (bow, in_air) = each(("5", 12), ("6", 16))
  tab = open_field()
  tab.type("Bow of the spars", bow)
  tab.type("Line to let out", "10")
  tab.click("Launch by hand")
  wait(3s)
  tab.click("Tug")
  wait(10s)
  tab.type("Line to let out", "16")
  wait(10s)
  expect figure_in(tab, "#lengths") == in_air
  wait(20s)
  expect figure_in(tab, "#lengths") == 16
}

test "a climber that's down is reeled in at full speed, even in a breeze, and gains no time aloft" {
  set_time_limit(2m)
  tab = open_field()
  tab.click("Still")
  wait(30s)
  tab.click("Fresh")
  wait(2s)
  expect mood_in(tab) == "Down in the grass"
  expect advice_in(tab) == "No harm done. Paper and bamboo bounce."
  tab.type("Line to let out", "10")
  wait(6s)
  expect text_of(tab, "#lengths") == "10 in the air + 30 on the reel = 40"
  expect text_of(tab, "#aloft") == "13 s"
}

test "a soarer is given all the line that's asked for, and then nothing is waiting" {
  set_time_limit(5m)
  tab = open_field()
  tab.click("Soarer")
  wait(60s)
  tab.type("Line to let out", "40")
  expect becomes_true(180s, () => text_of(tab, "#lengths") == "40 in the air + 0 on the reel = 40")
  expect holdup_in(tab) == "" and not tab.is_visible("Launch again")
}

// A tab whose kite has just begun to sit in a stall, on twenty lengths.
fn open_stalled() -> BrowserTab {
  tab = open_field()
  tab.type("Bridle knot", "20")
  wait(12s)
  tab
}

test "the page says that line is waiting for a stall, until no more is wanted, even in a pause" {
  set_time_limit(2m)
  tab = open_stalled()
  tab.type("Line to let out", "40")
  wait(1800ms)
  expect holdup_in(tab) == ""
  wait(1200ms)
  expect figure_in(tab, "#lengths") == 20 and holdup_in(tab) == "Waiting: the kite is stalled"

  if each(false, true) { tab.click("Pause") }
  tab.type("Line to let out", "20")
  expect holdup_in(tab) == ""
}

test "time that's paused isn't waiting, and the message goes when line moves again" {
  set_time_limit(2m)
  tab = open_stalled()
  tab.click("Pause")
  tab.type("Line to let out", "40")
  wait(5s)
  expect holdup_in(tab) == ""
  tab.click("Pause")
  wait(3s)
  expect holdup_in(tab) == "Waiting: the kite is stalled"

  tab.click("Climber")
  expect becomes_true(20s, () => figure_in(tab, "#lengths") > 20)
  expect holdup_in(tab) == ""
}

test "the page says that the line is slack when the kite lies on the grass" {
  set_time_limit(2m)
  tab = open_field()
  tab.click("Still")
  wait(30s)
  expect mood_in(tab) == "Down in the grass" and holdup_in(tab) == ""
  tab.type("Line to let out", "40")
  wait(3s)
  expect figure_in(tab, "#lengths") == 20 and holdup_in(tab) == "Waiting: the line is slack"
}

test "the waiting message moves no control and covers nothing, on a laptop or a phone" {
  set_time_limit(2m)
  tab = open_stalled()
  (width, height) = each((1280, 800), (340, 640))
  tab.resize(width, height)
  tab.type("Line to let out", "40")
  places = tab.bounding_boxes(css("aside input, aside button, #lengths"))
  wait(3s)
  expect holdup_in(tab) == "Waiting: the kite is stalled"
  expect tab.bounding_boxes(css("aside input, aside button, #lengths")) == places
  expect not places.any(place => place.overlaps(tab.bounding_box(css("#holdup"))))
}

test "bowing the spars turns the climber into a dancer" {
  tab = open_field()
  tab.type("Bow of the spars", "45")
  wait(22s)
  expect mood_in(tab) == "Swooping"
}

test "with the knot at the tail, the gauge shows a stall" {
  tab = open_field()
  wait(3s)
  expect tab.count(css("#angle.stalled")) == 0
  tab.type("Bridle knot", "20")
  wait(12s)
  expect mood_in(tab) == "Stalled" and figure_in(tab, "#angle") > 28
  expect tab.count(css("#angle.stalled")) == 1
}

test "in still air the kite comes down, and it goes up again with the trim and line it had" {
  tab = open_field()
  tab.click("Still")
  tab.type("Line to let out", "12")
  tab.click("Dragon")
  wait(20s)
  expect mood_in(tab) == "Down in the grass" and text_of(tab, "#angle") == "–"

  tab.click("Steady")
  tab.click("Launch again")
  wait(400ms)
  expect mood_in(tab) == "Up it goes" and not tab.is_visible("Launch again")
  expect figure_in(tab, "#height") > 8 and figure_in(tab, "#lengths") == 12
  expect pressed(tab) == ["Dragon", "Steady"]
}

test "a slider keeps the arrow keys, and a button keeps Space" {
  tab = open_field()
  tab.click("Pause")
  tab.press_in("Tail", "right")
  expect tab.value("Tail") == "6"
  tab.press_in("Dancer", "space")
  expect pressed(tab) == ["Dancer", "Steady"]

  // Had either key reached the line too, it would have ended the pause.
  expect is_paused(tab)
}

test "once Tail has been dragged to eight ribbons, the down arrow pulls and leaves them on" {
  set_time_limit(2m)
  tab = open_steady()
  box = tab.bounding_box("Tail")
  tab.point_at("Tail", box.width * 5.0 / 16.0, box.height / 2.0)
  tab.pointer_down()
  tab.point_at("Tail", box.width / 2.0, box.height / 2.0)
  tab.pointer_up()
  expect slider_words(tab)[2] == "8 ribbons"

  tab.key_down("down")
  expect hardest_pull(tab, held_key: "down") > 140
  expect slider_words(tab)[2] == "8 ribbons"
}

const sliders: List<Text> = ["Bridle knot", "Bow of the spars", "Tail", "Line to let out"]

type Handling =
  | click
  | right_click
  | drag
  | drag_off
  | click_label
  | tap
  | tap_label
  | swipe
  | canceled_swipe

fn handle(tab: BrowserTab, slider: Str, handling: Handling) {
  label = css(".slider span", text: slider)
  match handling {
    :click => tab.click(slider)
    :right_click => tab.right_click(slider)
    :click_label => tab.click(label)
    :tap => tab.tap(slider)
    :tap_label => tab.tap(label)
    :drag | :drag_off => {
      tab.point_at(slider, 100.0, 8.0)
      tab.pointer_down()
      tab.point_at(slider, 180.0, if handling == :drag { 8.0 } else { -200.0 })
      tab.pointer_up()
    }
    :swipe | :canceled_swipe => {
      tab.finger_down(slider, 100.0, 8.0)
      tab.finger_move(slider, 180.0, 8.0)
      if handling == :swipe { tab.finger_up() } else { tab.cancel_touch() }
    }
  }
}

test "however a slider is let go, and whichever had the focus, the arrows only move the flyer" {
  set_time_limit(5m)
  tab = open_field()
  handling = each(Handling.all)
  for slider in sliders {
    for was_focused in ["Dancer", "Tail"] {
      tab.press_in("Pause", "enter")
      tab.focus(was_focused)
      handle(tab, slider, handling)
      words = slider_words(tab)
      expect is_paused(tab)
      for key in ["down", "left", "up", "right"] {
        tab.press(key)
        expect slider_words(tab) == words
      }

      // Taking hold of the line ends a pause.
      expect not is_paused(tab)
    }
  }
}

test "a click, a tap and a swipe still set the slider that they let go" {
  tab = open_field()
  (handling, words) =
    each((Handling.click, "8 ribbons"), (Handling.tap, "8 ribbons"), (Handling.swipe, "10 ribbons"))
  handle(tab, "Tail", handling)
  expect slider_words(tab)[2] == words
}

test "a slider that's reached by Tab keeps the arrows, even after the one before it was clicked" {
  tab = open_field()
  tab.click("Pause")
  if each(true, false) { tab.click("Bow of the spars") } else { tab.focus("Bow of the spars") }
  tab.press("tab")
  tab.press("down")
  expect slider_words(tab)[2] == "4 ribbons" and tab.is_focused("Tail")
  expect is_paused(tab)
}

const opening_words: List<Text> = ["at the middle mark", "5 cm deep", "5 ribbons", "20 lengths"]

// Leaves a phone's page with `control` low on the screen, and room to scroll either way.
fn scroll_to(tab: BrowserTab, control: Str) {
  tab.scroll_by(css("#sky"), 0.0, tab.bounding_box(control).y - 680.0)
}

fn open_scrolled_to(control: Str) -> BrowserTab {
  tab = open_touch_screen(390, 800)
  scroll_to(tab, control)
  tab
}

fn page_top(tab: BrowserTab) -> F64 { tab.bounding_box(css("main")).y }

test "a swipe up or down from a slider only scrolls, and the kite flies as it would without it" {
  set_time_limit(3m)
  (slider, x) =
    each(("Tail", 4.0), ("Bridle knot", 324.0), ("Bow of the spars", 324.0), (sliders[3], 324.0))
  (swiped, left_alone) = (open_scrolled_to(slider), open_scrolled_to(slider))
  top = page_top(swiped)
  swiped.finger_down(slider, x, 12.0)
  wait(500ms)
  swiped.finger_move(slider, x, 12.0 + each(-100.0, 100.0))
  swiped.finger_up()
  wait(3s)
  expect page_top(swiped) != top
  expect slider_words(swiped) == opening_words and pressed(swiped) == ["Climber", "Steady"]
  expect swiped.texts(css("dd")) == left_alone.texts(css("dd"))
}

test "a tap sets a slider, and a sideways drag sets it as it goes, unless it's interrupted" {
  tab = open_scrolled_to("Tail")
  tab.finger_down("Tail", 4.0, 12.0)
  tab.finger_up()
  expect slider_words(tab)[2] == "none"

  tab.finger_down("Tail", 4.0, 12.0)
  tab.finger_move("Tail", 354.0, 12.0)
  expect slider_words(tab)[2] == "16 ribbons"
  is_finished = each(true, false)
  if is_finished { tab.finger_up() } else { tab.cancel_touch() }
  expect slider_words(tab)[2] == if is_finished { "16 ribbons" } else { "none" }
  expect tab.value("Tail") == if is_finished { "16" } else { "0" }
}

// The flight hears of the panel only through these settings.
fn is_as_it_opened(tab: BrowserTab) -> Bool {
  slider_words(tab) == opening_words
    and sliders.map(slider => tab.value(slider)) == ["0", "5", "5", "20"]
    and pressed(tab) == ["Climber", "Steady"]
}

// Each is where a finger lands on a control, how far it wavers sideways, and where it then goes.
const scrolls: List<(F64, F64, Point)> = [
  (4.0, 0.0, Point { x: 0.0, y: -60.0 }),
  (20.0, 10.0, Point { x: 10.0, y: 100.0 }),
  (50.0, -9.0, Point { x: -20.0, y: -100.0 }),
  (35.0, 0.0, Point { x: 90.0, y: -100.0 }),
]

test "wherever in the panel a scroll starts, and however it wavers, no setting changes at any moment" {
  set_time_limit(5m)
  control = each(sliders + [css("#bridle"), css(".slider span", text: "Bridle knot"), "Dancer"])
  tab = open_touch_screen(390, 800)
  for (x, waver, end) in scrolls {
    scroll_to(tab, control)
    top = page_top(tab)
    always(
      () => is_as_it_opened(tab),
      () => {
        tab.finger_down(control, x, 12.0)
        tab.finger_move(control, x + waver, 12.0)
        wait(100ms)
        tab.finger_move(control, x + end.x, 12.0 + end.y)
        tab.finger_up()
      },
    )

    expect page_top(tab) != top
  }
}

test "a second finger that lands on a slider in the middle of a scroll changes nothing" {
  slider = each(sliders)
  tab = open_scrolled_to(slider)
  top = page_top(tab)
  always(
    () => is_as_it_opened(tab),
    () => {
      tab.finger_down(slider, 100.0, 12.0)
      tab.finger_move(slider, 100.0, -20.0)
      tab.finger_down(slider, 300.0, 12.0, finger: 2)
      tab.finger_up()
      tab.finger_move(slider, 200.0, 12.0, finger: 2)
      tab.finger_up(finger: 2)
    },
  )

  expect page_top(tab) != top
}

test "a drag that ends where the slider began leaves it there" {
  tab = open_scrolled_to("Tail")
  tab.finger_down("Tail", 95.0, 12.0)
  tab.finger_move("Tail", 113.0, 12.0)
  tab.finger_up()
  expect is_as_it_opened(tab)
}
