import test_tabs { css }
import ./testing/player { gauges, hold, lined_up_at_gate, open_field }

with test_tabs

test "both buttons that start over bring a cold potato to the same field" {
  set_time_limit(2m)
  tab = open_field("Windmill Hill")
  fresh = lined_up_at_gate("120 m")
  for button in ["New potato", "Start over"] {
    hold(tab, "w", 500ms)
    expect gauges(tab).pace != fresh.pace and gauges(tab).skin != fresh.skin
    if button == "Start over" { tab.click("Pause") }
    tab.click(button)
    expect gauges(tab) == fresh and tab.texts(css("h1")) == ["Windmill Hill"]
    expect not tab.is_visible("Start over")
  }
}
