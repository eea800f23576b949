import test_tabs { BrowserTab, css, role }
import ../rules/drivers { gold_ghost }
import ../testing/drives { rush_to_verdict }
import ../testing/player { expect_counts_in_sight, hold, open_on_phone, small_windows, use_window }
import ../testing/saves { fail_to_save_best, open_with_ghosts, store_ghosts }

with test_tabs

fn expect_notice_in_the_clear(tab: BrowserTab, windows: [(Int, Int)]) {
  for (width, height) in windows {
    tab.resize(width, height)
    expect tab.has_text(role(:alert), "couldn't be saved")
    box = tab.bounding_box(role(:alert))
    expect 0.0 <= box.x and box.x + box.width <= F64(width)
    expect 0.0 <= box.y and box.y + box.height <= F64(height)
    parts = css("button:not([role=alert] *), .instruments, .counts, .clock, .hint, h1")
    expect tab.bounding_boxes(parts).filter(part => part.overlaps(box)) == []
  }
}

const phones = [(390, 664), (320, 480), (568, 260)]

test "the notice of a failed save covers nothing on the verdict, or in the next drive" {
  set_time_limit(3m)
  tab = fail_to_save_best()
  expect_notice_in_the_clear(tab, phones)
  tab.tap("Try again")
  expect_notice_in_the_clear(tab, phones)
  tab.tap("Mute")
  expect_notice_in_the_clear(tab, phones)
}

const all_windows =
  small_windows[..] + [(390, 664), (360, 640), (480, 320), (740, 340), (900, 561), (1280, 800)]

test "the notice covers nothing on any screen, in any window" {
  set_time_limit(6m)
  tab = open_on_phone()
  store_ghosts(tab, [(:meadow, gold_ghost(:meadow))])
  tab.set_storage_full(true)

  // This field has the longest title, and the ghost gives the clock its greatest width.
  tab.tap("Molehill Meadow")
  tab.press("m")
  use_window(tab, :quick)
  tab.key_down("down")
  hold(tab, "up", 11s)
  tab.key_up("down")
  expect tab.has_text(css(".gap"), "m behind")
  expect_notice_in_the_clear(tab, all_windows)

  rush_to_verdict(tab)
  expect_notice_in_the_clear(tab, all_windows)
  for (width, height) in small_windows {
    tab.resize(width, height)
    expect_counts_in_sight(tab)
  }

  tab.click("All fields")
  expect_notice_in_the_clear(tab, all_windows)
}

fn notice(tab: BrowserTab) -> Text { tab.texts(role(:alert)).join("") }

test "the notice says what wasn't saved, comes back after each failure, and goes once it's saved" {
  set_time_limit(3m)
  tab = fail_to_save_best()
  expect notice(tab) == "Your best couldn't be saved on this device."
  tab.press("m")
  expect notice(tab) == "Your best and mute setting couldn't be saved on this device."
  tab.click("Dismiss")
  tab.click("Try again")
  expect notice(tab) == ""
  tab.click("Mute")
  expect notice(tab) == "Your mute setting couldn't be saved on this device."
  rush_to_verdict(tab)
  expect notice(tab) == "Your best and mute setting couldn't be saved on this device."

  tab.set_storage_full(false)
  tab.press("m")
  expect notice(tab) == "Your best couldn't be saved on this device."
  tab.press("r")
  rush_to_verdict(tab)
  expect notice(tab) == "" and tab.stored(:local, "records") is not none
}

test "a drive that isn't a best has nothing to save, and gets no notice" {
  set_time_limit(3m)
  tab = open_with_ghosts([(:garden, gold_ghost(:garden))])
  tab.set_storage_full(true)
  tab.click("Kitchen Garden")
  rush_to_verdict(tab)
  expect notice(tab) == ""
}
