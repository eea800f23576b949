import test_tabs { css, wait }
import ../testing/drives { keys_for, number_in }
import ../testing/player { gauges, hint, hold, line_up, open_garden }

with test_tabs

test "the coach objects gently past the green band, then urgently, but not in the shade" {
  set_time_limit(3m)
  tab = open_garden(size: :quick)
  line_up(tab)
  for (time, pace, words, urgent_hints) in [
    (1s, "Pace 8 km/h", "Sizzling. Tap Go to hold a steady pace.", 0),
    (300ms, "Pace 11 km/h", "A bit fast. Ease back to the green.", 0),
    (500ms, "Pace 15 km/h", "Too fast to cook. Ease off.", 1),
  ] {
    hold(tab, "up", time)
    expect gauges(tab).pace == pace and hint(tab) == words
    expect tab.count(css(".hint.urgent")) == urgent_hints
  }

  // The tree's shade is 52 m from the gate.
  while number_in(gauges(tab).to_go) > 48 {
    keys = keys_for(hint(tab), gauges(tab).pace, 15)
    for key in keys { tab.key_down(key) }
    wait(100ms)
    for key in keys { tab.key_up(key) }
  }

  expect number_in(gauges(tab).pace) >= 14 and hint(tab) == "In the shade. Hurry through!"
  expect tab.count(css(".hint.urgent")) == 0
}
