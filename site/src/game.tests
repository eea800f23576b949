import test_tabs { css, wait }
import ./testing/player { gauges, hold, lined_up_at_gate, open_field, open_garden, use_window }

with test_tabs

test "both buttons that start over bring a cold potato to the same field" {
  set_time_limit(2m)
  tab = open_field("Windmill Hill")
  fresh = lined_up_at_gate("120 m")
  for button in ["New potato", "Start over"] {
    hold(tab, "w", 500ms)
    expect gauges(tab).pace != fresh.pace and gauges(tab).skin != fresh.skin
    if button == "Start over" { tab.click("Pause") }
    tab.click(button)
    expect gauges(tab) == fresh and tab.texts(css("h1")) == ["Windmill Hill"]
    expect not tab.is_visible("Start over")
  }
}

// game.stet's tested claims check that it starts again, and doesn't stay at the table.
test "the drive behind the menu earns no best" {
  set_time_limit(5m)
  tab = open_garden()
  tab.click("Pause")
  tab.click("All fields")
  use_window(tab, :quick)

  // It reaches the table in about 45 seconds.
  wait(50s)
  expect tab.count(css(".menu")) == 1 and tab.stored(:local, "records") is none
}
