import test_tabs { css, open_tab }

with test_tabs

test "the page opens on a blue sky over a green field" {
  tab = open_tab("/")
  box = tab.bounding_box(css("#sky"))
  sky = tab.color_at(css("#sky"), 5.0, 5.0)
  grass = tab.color_at(css("#sky"), 5.0, box.height - 5.0)
  expect sky.b > sky.g > sky.r and grass.g > grass.r > grass.b
}
