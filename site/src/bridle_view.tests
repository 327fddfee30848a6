import test_tabs { css, wait }
import ./helpers { figure_in, open_field, open_steady }

with test_tabs

test "dragging in the close-up slides the knot, as far as the bridle allows, until it's let go" {
  tab = open_field()
  tab.point_at(css("#bridle"), 90.0, 120.0)
  tab.pointer_down()
  tab.point_at(css("#bridle"), 110.0, 120.0)
  expect tab.value("Bridle knot") == "10"
  tab.point_at(css("#bridle"), 5.0, 120.0)
  expect tab.value("Bridle knot") == "-20"
  tab.pointer_up()
  tab.point_at(css("#bridle"), 200.0, 120.0)
  expect tab.value("Bridle knot") == "-20"
}

test "the three cords share the kite's pull, and the lower one has the least" {
  tab = open_steady()
  expect tab.texts(css(".legs dt")) == ["Left cord", "Right cord", "Lower cord"]
  [left, right, lower] = [1, 2, 3].map(n => figure_in(tab, ".legs div:nth-child({n}) dd"))
    else panic("there are three cords")
  expect (left - right).abs() <= 3 and lower < left

  // The cords spread by about 25 degrees, so together they pull a little more than the line.
  expect 1.05 < F64(left + right + lower) / F64(figure_in(tab, "#at-kite")) < 1.3
}

test "a nodding kite's lower cord goes slack and taut by turns" {
  tab = open_field()
  tab.click("Nodder")
  wait(12s)
  var slack_times = 0
  for _ in 0..20 {
    wait(200ms)
    if tab.texts(css(".legs dd"))[2] == "slack" { slack_times += 1 }
  }

  expect 2 <= slack_times <= 18
}
