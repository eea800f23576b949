import test_tabs { BrowserTab, css, role, wait }
import ../player { held, open_on_phone, rush_to_table }

with test_tabs

fn fail_to_save_best() -> BrowserTab {
  tab = open_on_phone()
  tab.set_storage_full(true)
  tab.tap("Kitchen Garden")
  expect rush_to_table(tab) == "Best: 0 done, in 18.3 s"
  tab
}

fn expect_notice_in_the_clear(tab: BrowserTab, windows: [(Int, Int)]) {
  for (width, height) in windows {
    tab.resize(width, height)
    expect tab.has_text(role(:alert), "couldn't be saved")
    notice = tab.bounding_box(role(:alert))
    expect 0.0 <= notice.x and notice.x + notice.width <= F64(width)
    expect 0.0 <= notice.y and notice.y + notice.height <= F64(height)
    parts = css("button:not([role=alert] *), .instruments, .counts, .clock, .hint, h1")
    expect tab.bounding_boxes(parts).filter(part => part.overlaps(notice)) == []
  }
}

const phones = [(390, 664), (320, 480), (568, 260)]

test "the notice of a failed save covers nothing on the verdict, or in the next drive" {
  set_time_limit(3m)
  tab = fail_to_save_best()
  expect_notice_in_the_clear(tab, phones)
  tab.tap("Try again")
  expect_notice_in_the_clear(tab, phones)
  tab.tap("Mute")
  expect_notice_in_the_clear(tab, phones)
}

test "the driving keys are heard while the notice has the focus" {
  set_time_limit(3m)
  tab = fail_to_save_best()
  tab.press("r")
  tab.key_down("up")
  tab.focus("Dismiss")
  tab.key_up("up")
  expect held(tab).is_empty()
  tab.key_down("left")
  expect held(tab) == ["Tilt left"] and tab.is_focused("Dismiss")
}
