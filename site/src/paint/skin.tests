import test_tabs { css, wait }
import ../rules/drivers { tilted_in_garden }
import ../testing/player { hold, line_up, open_garden, shows_spray, stand_until }

with test_tabs

test "a splash shows a short spray on the potato, and one that's refused shows none" {
  set_time_limit(3m)
  tab = open_garden(size: :picture)
  line_up(tab)

  // The cart stays at the gate, so the twin needn't keep time.
  twin = tilted_in_garden()
  tab.press("f")
  wait(100ms)
  expect not shows_spray(tab, twin)
  stand_until(tab, 2s)
  tab.press("escape")
  tab.press("f")
  tab.press("escape")
  wait(100ms)
  expect not shows_spray(tab, twin)

  tab.press("f")
  wait(100ms)
  expect shows_spray(tab, twin)
  tab.press("escape")
  wait(1s)
  tab.press("escape")
  wait(100ms)
  expect shows_spray(tab, twin)
  hold(tab, "down", 600ms)
  expect not shows_spray(tab, twin)
  tab.press("f")
  wait(100ms)
  expect not shows_spray(tab, twin)
}

test "the close-up shows the spray too, until a new potato takes its place" {
  set_time_limit(2m)
  tab = open_garden()
  hold(tab, "up", 200ms)
  for (key, is_wet) in [("f", true), ("r", false)] {
    tab.press(key)
    wait(200ms)
    color = tab.color_at(css(".close-up"), 45.0, 45.0)
    expect (color.b > color.r) == is_wet
  }
}
