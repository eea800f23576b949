// Steps that the page's tests share.
import test_tabs { BrowserTab, css, open_blank_tab, open_tab, wait }

pub fn open_field(title: Str) -> BrowserTab {
  tab = open_tab("/")
  tab.set_frame_rate(10)
  tab.click(title)
  wait(200ms)
  tab
}

pub fn open_garden() -> BrowserTab { open_field("Kitchen Garden") }

pub fn hold(tab: BrowserTab, key: Str, time: Duration) {
  tab.key_down(key)
  wait(time)
  tab.key_up(key)
}

pub fn gauges(tab: BrowserTab) -> List<Text> { tab.texts(css(".gauge, .to-go")) }

pub fn hint(tab: BrowserTab) -> Text { tab.texts(css(".hint")).join("") }

// The garden's sun is 0.2 radians to the right, and a key tilts the dish by 0.8 in a second.
pub fn line_up(tab: BrowserTab) { hold(tab, "right", 300ms) }

// Holds Go until the verdict, and returns what the menu would say of that potato.
pub fn rush_to_table(tab: BrowserTab) -> Text {
  tab.resize(320, 180)
  tab.key_down("up")
  while tab.count(css(".tasting")) == 0 { wait(1s) }
  tab.key_up("up")
  tab.resize(1280, 800)
  (_, time) = tab.texts(css(".time"))[0].cut(',')
  "Best: {tab.texts(css(".counts .done"))[0]},{time else panic("no time is shown")}"
}

pub fn open_with_saved(records: Str) -> BrowserTab {
  tab = open_blank_tab()
  tab.store(:local, "records", records)
  tab.visit("/")
  tab.set_frame_rate(10)
  tab
}

pub fn expect_clear_dashboard(tab: BrowserTab, width: Int, height: Int) {
  boxes = tab.bounding_boxes(css(".pedal, .instruments, .hint, .top-bar > *"))
  for i, box in boxes {
    expect box.x >= 0.0 and box.x + box.width <= F64(width) and box.y + box.height <= F64(height)
    expect boxes[..i].all(other => not other.overlaps(box))
  }

  expect not tab.overflows_horizontally(css(".gauge"))
}

pub const small_windows = [(568, 260), (640, 280), (740, 300), (320, 480), (640, 600)]

// The buttons stay put over whatever scrolls, and their backing reaches 0.4rem above them.
pub fn expect_counts_in_sight(tab: BrowserTab) {
  (sheet, buttons) = (tab.bounding_box(css(".tasting")), tab.bounding_box(css(".where-next")))
  counts = tab.bounding_boxes(css(".counts li"))
  expect counts.size == 3
  for count in counts {
    expect sheet.y <= count.y and count.y + count.height <= buttons.y - 6.4
  }

  expect not tab.overflows_horizontally(css(".tasting, .counts, .counts li"))
}

pub fn expect_counts_in_sight_in_small_windows(tab: BrowserTab) {
  for (width, height) in small_windows {
    tab.resize(width, height)
    expect_counts_in_sight(tab)
  }

  tab.resize(1280, 800)
}
