import test_tabs { BrowserTab, css, wait }
import ../rules/drivers { gold_ghost }
import ../testing/player {
  expect_clear_dashboard, hint, hold, open_garden, small_windows, stand_until,
}
import ../testing/saves { open_with_ghosts }

with test_tabs

fn clock(tab: BrowserTab) -> List<Text> { tab.texts(css(".elapsed, .goal")) }

test "the clock starts with Go, and names the best medal that's still open" {
  set_time_limit(3m)
  tab = open_garden(size: :quick)
  expect clock(tab) == ["0.0 s", "Gold by 38 s"]
  hold(tab, "left", 1s)
  expect clock(tab) == ["0.0 s", "Gold by 38 s"]
  hold(tab, "up", 100ms)
  tab.key_down("down")
  for (ms, time, goal) in [
    (37_900, "38.0 s", "Gold by 38 s"),
    (100, "38.1 s", "Silver by 44 s"),
    (6000, "44.1 s", "Bronze by 55 s"),
    (10_900, "55.0 s", "Bronze by 55 s"),
    (100, "55.1 s", "No medal"),
    (1000, "56.1 s", "No medal"),
  ] {
    wait(Duration.from_ms(ms))
    expect clock(tab) == ["{time}", "{goal}"]
  }
}

test "no medal is open once a patch has burnt" {
  set_time_limit(2m)
  tab = open_garden(size: :quick)
  hold(tab, "up", 1s)
  tab.press("r")
  hold(tab, "right", 300ms)
  hold(tab, "up", 100ms)
  hold(tab, "down", 3900ms)
  expect clock(tab) == ["4.0 s", "Gold by 38 s"]
  hold(tab, "down", 2s)
  expect clock(tab) == ["6.0 s", "No medal"]
}

test "in any small window, the clock, its medal, the gap and the hint can be read at once" {
  set_time_limit(3m)
  tab = open_with_ghosts([(:garden, gold_ghost(:garden))])
  tab.click("Kitchen Garden")
  hold(tab, "left", 1s)
  stand_until(tab, 45s)
  for (width, height) in small_windows {
    tab.resize(width, height)
    expect tab.texts(css(".elapsed, .gap, .goal")) == ["45.0 s", "100 m behind", "Bronze by 55 s"]
    expect hint(tab) == "Tilt right to face the sun →"
    expect tab.is_visible("Splash") and tab.count(css(".pedal")) == 4
    expect_clear_dashboard(tab, width, height)
    expect not tab.overflows_horizontally(css(".clock"))
  }
}
