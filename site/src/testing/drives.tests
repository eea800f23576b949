// Ways to drive the page's cart to the table.
import test_tabs { BrowserTab, css, wait }
import ../rules/cart { Control }
import ../rules/drive { Drive }
import ../rules/drivers { Driver, is_over }
import ./player { Readings, WindowSize, line_up, stand_until, use_window }

// `drive` takes the cart to the table, in the quick window. This then waits while the potato is
// sliced, and leaves the verdict in a window of the given size.
pub fn reach_verdict(tab: BrowserTab, drive: fn(), size: WindowSize = :desktop) {
  use_window(tab, :quick)
  drive()
  wait(2s)
  expect tab.count(css(".tasting")) == 1
  use_window(tab, size)
}

// Returns within a second of the cart's arrival, which is when the dashboard goes.
pub fn wait_for_table(tab: BrowserTab) {
  while tab.count(css(".dashboard")) > 0 { wait(1s) }
}

// Holds Go all the way, without tilting.
pub fn rush_to_verdict(tab: BrowserTab, size: WindowSize = :desktop) {
  tab.key_down("up")
  reach_verdict(tab, () => wait_for_table(tab), size: size)
  tab.key_up("up")
}

// Has the driver finish a drive that's like `so_far`, and returns the twin as it arrived.
pub fn drive_to_verdict(tab: BrowserTab, so_far: Drive, driver: Driver) -> ignorable Drive {
  var twin = copy so_far
  reach_verdict(tab, () => follow_twin(tab, edit twin, driver))
  twin
}

table key_for(control: Control) -> Str {
  :go         => "up"
  :brake      => "down"
  :tilt_left  => "left"
  :tilt_right => "right"
}

// A driver can't see inside the page, so it drives a twin of the page's drive, and this presses the
// same keys. It goes to the table, or until the clock says `until_ms`.
pub fn follow_twin(tab: BrowserTab, edit twin: Drive, driver: Driver, until_ms: Int? = none) {
  var down = List<Control>()
  while not is_over(twin, until_ms) {
    wanted = driver.controls(twin)
    for control in down.filter(other => not wanted.has(other)) { tab.key_up(key_for(control)) }
    for control in wanted.filter(other => not down.has(other)) { tab.key_down(key_for(control)) }
    down = wanted

    // A step of a test takes far longer than a frame does, so one wait lasts until the keys change.
    var ms = 0
    while not is_over(twin, until_ms) and driver.controls(twin) == down {
      twin.advance(down, driver.look_ms())
      ms += driver.look_ms()
    }

    wait(Duration.from_ms(ms))
  }

  for control in down { tab.key_up(key_for(control)) }
}

pub fn number_in(text: Str) -> Int {
  text.words().list().filter_map(word => word.to_int()).first() else panic("no number in {text}")
}

// What a person would press, going by the hint and the speedometer.
pub fn keys_for(hint_words: Str, speedometer: Str, km_per_hour: Int) -> List<Text> {
  var keys = List<Text>()
  if hint_words.contains("Tilt left") { keys.push("left") }
  if hint_words.contains("Tilt right") { keys.push("right") }
  if number_in(speedometer) < km_per_hour { keys.push("up") }
  keys
}

// Drives to the table as a person would, who looks five times a second. Returns what the gauges
// said at each look.
pub fn follow_hints(tab: BrowserTab, km_per_hour: Int) -> ignorable List<Readings> {
  var down = List<Text>(), looks = List<Readings>()
  while tab.texts(css(".hint, .gauge, .to-go")) is [hint_words, sun, pace, skin, middle, to_go] {
    looks.push(Readings { sun, pace, skin, middle, to_go })
    wanted = keys_for(hint_words, pace, km_per_hour)
    for key in down.filter(key => not wanted.has(key)) { tab.key_up(key) }
    for key in wanted.filter(key => not down.has(key)) { tab.key_down(key) }
    down = wanted
    wait(200ms)
  }

  for key in down { tab.key_up(key) }
  looks
}

// These two start from the garden's gate. They return what `follow_hints` saw.
pub fn cook_at_marked_pace(tab: BrowserTab) -> ignorable List<Readings> {
  line_up(tab)
  follow_hints(tab, 8)
}

pub fn stop_and_then_rush(tab: BrowserTab) -> ignorable List<Readings> {
  line_up(tab)
  stand_until(tab, 18_100ms)
  follow_hints(tab, 30)
}
