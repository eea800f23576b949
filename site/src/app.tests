import test_tabs { css, open_tab, wait }

with test_tabs

test "the farm is drawn with blue sky over green grass" {
  tab = open_tab("/")
  wait(100ms)
  sky = tab.color_at(css(".stage"), 5.0, 5.0)
  grass = tab.color_at(css(".stage"), 5.0, 795.0)
  expect sky.b > sky.g > sky.r and grass.g > max(grass.r, grass.b)
}
