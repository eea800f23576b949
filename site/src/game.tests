import test_tabs { css, role, wait }
import ./testing/player {
  clock_and_skin, gauges, hold, is_paused, lined_up_at_gate, open_field, open_garden, use_window,
}
import ./testing/saves { expect_bests_on_menu }

with test_tabs

test "both buttons that start over bring a cold potato to the same field" {
  set_time_limit(2m)
  tab = open_field("Windmill Hill")
  fresh = lined_up_at_gate("120 m")
  for button in ["New potato", "Start over"] {
    hold(tab, "w", 500ms)
    expect gauges(tab).pace != fresh.pace and gauges(tab).skin != fresh.skin
    if button == "Start over" { tab.click("Pause") }
    tab.click(button)
    expect gauges(tab) == fresh and tab.texts(css("h1")) == ["Windmill Hill"]
    expect not tab.is_visible("Start over")
  }
}

// game.stet's tested claims check that it starts again, and doesn't stay at the table.
test "the drive behind the menu earns no best" {
  set_time_limit(5m)
  tab = open_garden()
  tab.click("Pause")
  tab.click("All fields")
  use_window(tab, :quick)

  // It reaches the table in about 45 seconds.
  wait(50s)
  expect tab.count(css(".menu")) == 1 and tab.stored(:local, "records") is none
}

test "while the potato is sliced, Escape does nothing, and R starts over and keeps the best" {
  set_time_limit(2m)
  tab = open_garden(size: :quick)
  hold(tab, "up", 19s)
  expect tab.texts(role(:status)) == ["Slicing the potato open"]
  tab.press("escape")
  expect not is_paused(tab)
  tab.press("r")
  expect clock_and_skin(tab) == ["0.0 s", "Skin 20°C"]
  wait(3s)
  expect tab.count(css(".tasting")) == 0

  use_window(tab, :laptop)
  tab.reload()
  expect_bests_on_menu(tab, [(:garden, "Best: 0 done, in 18.3 s", 0, "")])
}
