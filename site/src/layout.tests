// Whether each screen fits a small window. The notice of a failed save has its own tests.
import test_tabs { BrowserTab, css, open_blank_tab, wait }
import ./rules/drivers { at_gate, cruiser, gold_ghost }
import ./testing/drives {
  cook_at_marked_pace, drive_to_verdict, follow_hints, reach_verdict, stop_and_then_rush,
  wait_for_table,
}
import ./testing/player {
  expect_counts_in_sight, hint, hold, line_up, open_garden, small_windows, stand_until, use_window,
}
import ./testing/saves { open_with_ghosts }

with test_tabs

fn expect_clear_dashboard(tab: BrowserTab, width: Int, height: Int) {
  boxes = tab.bounding_boxes(css(".pedal, .splash, .instruments, .hint, .top-bar > *"))
  for i, box in boxes {
    expect box.x >= 0.0 and box.x + box.width <= F64(width) and box.y + box.height <= F64(height)
    expect boxes[..i].all(other => not other.overlaps(box))
  }

  expect not tab.overflows_horizontally(css(".gauge, .splash"))
}

test "on a phone, the controls are all on the screen and clear of one another" {
  tab = open_garden()
  for (width, height) in [(360, 640), (667, 340)] {
    tab.resize(width, height)
    expect_clear_dashboard(tab, width, height)
  }
}

test "in any small window, the clock, its medal, the gap and the hint can be read at once" {
  set_time_limit(3m)
  tab = open_with_ghosts([(:garden, gold_ghost(:garden))])
  tab.click("Kitchen Garden")
  hold(tab, "left", 1s)
  stand_until(tab, 45s)
  for (width, height) in small_windows {
    tab.resize(width, height)
    expect tab.texts(css(".elapsed, .gap, .goal")) == ["45.0 s", "100 m behind", "Bronze by 55 s"]
    expect hint(tab) == "Tilt right to face the sun →"
    expect tab.is_visible("Splash") and tab.count(css(".pedal")) == 4
    expect_clear_dashboard(tab, width, height)
    expect not tab.overflows_horizontally(css(".clock"))
  }
}

fn expect_readable_sheet(tab: BrowserTab) {
  sheet = tab.bounding_box(css(".paper"))
  for part in ["h1", "button:focus"] {
    box = tab.bounding_box(css(part))
    expect sheet.y <= box.y and box.y + box.height <= sheet.y + sheet.height
  }

  expect not tab.overflows_horizontally(css(".paper"))
}

test "each screen opens with its heading in sight and nothing cut off, in any small window" {
  set_time_limit(5m)
  for (width, height) in small_windows {
    tab = open_blank_tab()
    tab.resize(width, height)
    tab.visit("/")
    tab.set_frame_rate(10)
    expect_readable_sheet(tab)

    // This gives the longest title, and then the widest reading on the Pace gauge.
    tab.click("Molehill Meadow")
    hold(tab, "right", 400ms)
    expect_clear_dashboard(tab, width, height)
    hold(tab, "up", 4s)
    expect_clear_dashboard(tab, width, height)

    // The verdict has to open in the small window, so this doesn't use `rush_to_verdict`.
    use_window(tab, :quick)
    tab.key_down("up")
    wait_for_table(tab)
    tab.key_up("up")
    tab.resize(width, height)
    wait(2s)
    expect_readable_sheet(tab)
    expect_counts_in_sight(tab)
    tab.close()
  }
}

test "on a phone that's held sideways, the verdict opens at its top, and isn't cut off" {
  set_time_limit(3m)
  tab = open_garden()
  tab.resize(640, 280)
  hold(tab, "up", 22s)
  expect tab.bounding_box(css("h1")).y > tab.bounding_box(css(".tasting")).y
  expect not tab.overflows_horizontally(css(".tasting"))
  expect tab.texts(css(".counts li")) == ["100 raw", "0 done", "0 burnt"]
  expect_counts_in_sight(tab)
}

fn expect_counts_in_sight_in_small_windows(tab: BrowserTab) {
  for (width, height) in small_windows {
    tab.resize(width, height)
    expect_counts_in_sight(tab)
  }
}

test "the longest verdict, with a badge above it, leaves each count in sight" {
  set_time_limit(5m)
  tab = open_garden(size: :quick)
  line_up(tab)
  hold(tab, "up", 100ms)
  hold(tab, "down", 20s)
  reach_verdict(tab, () => follow_hints(tab, 17))
  expect tab.texts(css(".counts b")).all(count => count.size == 2)
  expect tab.texts(css(".badge, h1")) == ["Your best", "Scrape off the black bits"]
  expect_counts_in_sight_in_small_windows(tab)
}

test "the verdict on a potato that was cooked by the hints leaves each count in sight" {
  set_time_limit(5m)
  tab = open_garden()
  reach_verdict(tab, () => cook_at_marked_pace(tab))
  expect tab.texts(css(".badge, h1")) == ["Your best", "A perfect potato"]
  expect_counts_in_sight_in_small_windows(tab)
}

test "a silver medal's verdict leaves the medal and each count in sight" {
  set_time_limit(3m)
  tab = open_garden()
  drive_to_verdict(tab, at_gate(:garden), cruiser(1.64))
  expect tab.texts(css(".badge, .award")) == ["Your best", "Silver medal. Gold needs 38 s."]
  expect_counts_in_sight_in_small_windows(tab)
}

test "the verdict on a burnt and raw potato isn't cut off, and leaves each count in sight" {
  set_time_limit(3m)
  tab = open_garden()
  reach_verdict(tab, () => stop_and_then_rush(tab))
  expect tab.texts(css("h1")) == ["Burnt and raw at once"]
  expect not tab.overflows_horizontally(css(".tasting"))
  expect_counts_in_sight_in_small_windows(tab)
}
