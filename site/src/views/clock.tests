import test_tabs { BrowserTab, css, wait }
import ../testing/player { hold, open_garden }

with test_tabs

fn clock(tab: BrowserTab) -> List<Text> { tab.texts(css(".elapsed, .goal")) }

test "the clock starts with Go, and names the best medal that's still open" {
  set_time_limit(3m)
  tab = open_garden(size: :quick)
  expect clock(tab) == ["0.0 s", "Gold by 38 s"]
  hold(tab, "left", 1s)
  expect clock(tab) == ["0.0 s", "Gold by 38 s"]
  hold(tab, "up", 100ms)
  tab.key_down("down")
  for (ms, time, goal) in [
    (37_900, "38.0 s", "Gold by 38 s"),
    (100, "38.1 s", "Silver by 44 s"),
    (6000, "44.1 s", "Bronze by 55 s"),
    (10_900, "55.0 s", "Bronze by 55 s"),
    (100, "55.1 s", "No medal"),
    (1000, "56.1 s", "No medal"),
  ] {
    wait(Duration.from_ms(ms))
    expect clock(tab) == ["{time}", "{goal}"]
  }
}

test "no medal is open once a patch has burnt" {
  set_time_limit(2m)
  tab = open_garden(size: :quick)
  hold(tab, "up", 1s)
  tab.press("r")
  hold(tab, "right", 300ms)
  hold(tab, "up", 100ms)
  hold(tab, "down", 3900ms)
  expect clock(tab) == ["4.0 s", "Gold by 38 s"]
  hold(tab, "down", 2s)
  expect clock(tab) == ["6.0 s", "No medal"]
}
