// What a player does and sees, for the page's tests to share.
import test_tabs { BrowserTab, TestColor, css, open_blank_tab, open_tab, role, wait }
import ../paint/camera { Camera }
import ../rules/drive { Drive }
import ../rules/geometry { Point, point }

// Painting takes most of a test's time, so each test uses the smallest window that will do.
pub table WindowSize | width: Int | height: Int {
  // Enough to press keys and read the dashboard's words.
  quick              | 160        | 90
  // Enough to touch each button of a drive.
  compact            | 568        | 260
  // Enough to read colors from the picture.
  picture            | 640        | 400
  phone              | 390        | 664
  // The menu gives each best's count and time in these two. A tab opens as `desktop`.
  laptop             | 1000       | 640
  desktop            | 1280       | 800
}

pub fn use_window(tab: BrowserTab, size: WindowSize) { tab.resize(size.width, size.height) }

pub fn open_menu() -> BrowserTab {
  tab = open_tab("/")
  tab.set_frame_rate(10)
  tab
}

pub fn open_field(title: Str, size: WindowSize = :desktop) -> BrowserTab {
  tab = open_menu()
  tab.click(title)
  use_window(tab, size)
  wait(200ms)
  tab
}

pub fn open_garden(size: WindowSize = :desktop) -> BrowserTab {
  open_field("Kitchen Garden", size: size)
}

pub fn open_on_phone() -> BrowserTab {
  tab = open_blank_tab()
  tab.add_touch_screen()
  use_window(tab, :phone)
  tab.visit("/")
  tab.set_frame_rate(10)
  tab
}

// Gives a point of the window as a step's target. What's around an open dialog counts as part of
// it.
pub fn spot_at(tab: BrowserTab, x: F64, y: F64) -> (Text, F64, F64) {
  target = if is_paused(tab) { css("dialog") } else { css("main") }
  box = tab.bounding_box(target)
  (target, x - box.x, y - box.y)
}

pub fn touch_at(tab: BrowserTab, x: F64, y: F64) {
  (target, across, down) = spot_at(tab, x, y)
  tab.finger_down(target, across, down)
}

// Unlike `tab.tap`, this leaves the first finger where it is.
pub fn tap_with_second_finger(tab: BrowserTab, button: Str) {
  tab.finger_down(button, 15.0, 15.0, finger: 2)
  tab.finger_up(finger: 2)
}

pub fn hold(tab: BrowserTab, key: Str, time: Duration) {
  tab.key_down(key)
  wait(time)
  tab.key_up(key)
}

pub data Readings { sun: Text, pace: Text, skin: Text, middle: Text, to_go: Text }

pub fn gauges(tab: BrowserTab) -> Readings {
  [sun, pace, skin, middle, to_go] = tab.texts(css(".gauge, .to-go")) else panic("no gauges show")
  Readings { sun, pace, skin, middle, to_go }
}

pub fn lined_up_at_gate(to_go: Str) -> Readings {
  Readings { sun: "Sun 100%", pace: "Pace 0 km/h", skin: "Skin 20°C", middle: "Middle raw", to_go }
}

pub fn held(tab: BrowserTab) -> List<Text> { tab.texts(css(".pedal[aria-pressed=true]")) }

pub fn hint(tab: BrowserTab) -> Text { tab.texts(css(".hint")).join("") }

pub fn clock_and_skin(tab: BrowserTab) -> List<Text> { tab.texts(css(".elapsed, .gauge.skin")) }

pub fn is_paused(tab: BrowserTab) -> Bool { tab.is_visible("Carry on") }

pub fn is_muted(tab: BrowserTab) -> Bool {
  tab.is_visible(css("[aria-label=Mute][aria-pressed=true]"))
}

pub fn screen_without_tooltip(tab: BrowserTab) -> Text {
  [tip] = tab.texts(role(:tooltip)) else return tab.screen()
  tab.screen().strip_suffix("\n{tip}") else panic("the tooltip is drawn last")
}

// The garden's sun is 0.2 radians to the right, and a key tilts the dish by 0.8 in a second.
pub fn line_up(tab: BrowserTab) { hold(tab, "right", 300ms) }

pub fn set_off(tab: BrowserTab) {
  tab.click("Kitchen Garden")
  wait(200ms)
  line_up(tab)
  hold(tab, "up", 100ms)
}

// In a wide window, the stage draws the cart this far across and this far up.
const framing = point(0.34, 0.28)

// The picture's color at a spot in the field, which is given in meters. The camera follows the
// cart, so this needs a twin of the page's drive.
pub fn color_in_field(tab: BrowserTab, twin: Drive, spot: Point) -> TestColor {
  stage = tab.bounding_box(css(".stage"))
  camera = Camera.following(twin.course, twin.cart.x, point(stage.width, stage.height), framing)
  pixel = point(spot.x - camera.left, camera.top - spot.y) * camera.scale
  tab.color_at(css(".stage"), pixel.x, pixel.y)
}

// Water turns the middle of the potato from brown to blue.
pub fn shows_spray(tab: BrowserTab, twin: Drive) -> Bool {
  color = color_in_field(tab, twin, twin.dish().potato().center)
  color.b > color.r
}

// Starts the clock, and then stands at the gate until it shows this time.
pub fn stand_until(tab: BrowserTab, time: Duration) {
  hold(tab, "up", 100ms)
  hold(tab, "down", time - 100ms)
}

pub const small_windows = [(568, 260), (640, 280), (740, 300), (320, 480), (640, 600)]

// This looks for the medal's line too. The buttons stay put over whatever scrolls, and their
// backing reaches 0.4rem above them.
pub fn expect_counts_in_sight(tab: BrowserTab) {
  (sheet, buttons) = (tab.bounding_box(css(".tasting")), tab.bounding_box(css(".where-next")))
  counts = tab.bounding_boxes(css(".counts li, .award"))
  expect counts.size == 4
  for count in counts {
    expect sheet.y <= count.y and count.y + count.height <= buttons.y - 6.4
  }

  expect not tab.overflows_horizontally(css(".tasting, .award, .counts, .counts li"))
}
