import test_tabs { BrowserTab, css, wait }
import ../testing/drives { reach_verdict, rush_to_verdict, wait_for_table }
import ../testing/player {
  clock_and_skin, held, hold, is_muted, is_paused, open_on_phone, screen_without_tooltip, set_off,
  spot_at, tap_with_second_finger, touch_at,
}

with test_tabs

test "a second finger pauses and carries on, while the first holds Brake" {
  set_time_limit(2m)
  tab = open_on_phone()
  set_off(tab)
  tab.finger_down("Brake", 20.0, 20.0)
  wait(2600ms)
  tap_with_second_finger(tab, "Pause")
  wait(5s)
  expect is_paused(tab) and tab.texts(css(".elapsed")) == ["2.7 s"]
  expect tab.has_text(css(".goal"), "Gold by 38 s")
  tap_with_second_finger(tab, "Carry on")
  wait(1s)
  expect tab.texts(css(".elapsed")) == ["3.7 s"]
}

test "a second finger mutes and starts over, while the first holds Go" {
  set_time_limit(2m)
  tab = open_on_phone()
  set_off(tab)
  tab.finger_down("Go", 20.0, 20.0)
  for should_mute in [true, false] {
    tap_with_second_finger(tab, "Mute")
    wait(500ms)
    expect is_muted(tab) == should_mute and held(tab) == ["Go"]
  }

  before = clock_and_skin(tab)
  tab.finger_down("New potato", 15.0, 15.0, finger: 2)
  tab.finger_move(css(".stage"), 200.0, 200.0, finger: 2)
  tab.finger_up(finger: 2)
  expect clock_and_skin(tab) == before and held(tab) == ["Go"]
  tap_with_second_finger(tab, "New potato")
  expect clock_and_skin(tab) == ["0.0 s", "Skin 20°C"]
}

test "a lone tap, a click, Enter and Space each work Mute once" {
  set_time_limit(2m)
  tab = open_on_phone()
  set_off(tab)
  for way in ["tap", "click", "enter", "space", "tap"] {
    was_muted = is_muted(tab)
    match way {
      "tap" => tab.tap("Mute")
      "click" => tab.click("Mute")
      else => tab.press_in("Mute", way)
    }

    wait(500ms)
    expect is_muted(tab) != was_muted
  }
}

test "a second finger tries again, while the first is still where Go was" {
  set_time_limit(3m)
  tab = open_on_phone()
  tab.tap("Kitchen Garden")
  tab.finger_down("Go", 20.0, 20.0)
  reach_verdict(tab, () => wait_for_table(tab), size: :phone)
  expect tab.texts(css(".time")) == ["Kitchen Garden, in 18.3 s"]
  tap_with_second_finger(tab, "Try again")
  wait(500ms)
  expect clock_and_skin(tab) == ["0.0 s", "Skin 20°C"] and held(tab).is_empty()
}

// What another finger does around a tap. `slides` is enough for the browser to begin a scroll.
type Company = nobody | rests | slides | joins | comes_and_goes | leaves

fn tap_in_company(tab: BrowserTab, button: Str, company: Company) {
  if company is :rests | :slides | :leaves { touch_at(tab, 4.0, 150.0) }
  if company == :slides {
    (target, x, y) = spot_at(tab, 4.0, 190.0)
    tab.finger_move(target, x, y)
  }

  tab.finger_down(button, 15.0, 15.0, finger: 2)
  if company is :joins | :comes_and_goes { touch_at(tab, 4.0, 150.0) }
  if company is :comes_and_goes | :leaves { tab.finger_up() }
  tab.finger_up(finger: 2)
  if company is :rests | :slides | :joins { tab.finger_up() }
}

// Each of these touches the button, and isn't a tap.
fn slide_off(tab: BrowserTab, button: Str) {
  before = tab.screen()
  for is_alone in [true, false] {
    if not is_alone { touch_at(tab, 4.0, 150.0) }
    for comes_back in [false, true] {
      tab.finger_down(button, 15.0, 15.0, finger: 2)
      tab.finger_move(button, 15.0, 70.0, finger: 2)
      if comes_back { tab.finger_move(button, 15.0, 15.0, finger: 2) }
      tab.finger_up(finger: 2)
    }
  }

  tab.finger_down(button, 15.0, 15.0, finger: 2)
  tab.cancel_touch()
  expect tab.screen() == before
}

// The driving buttons and Splash act as they're touched, and have tests of their own.
fn expect_taps_to_act_as_clicks(area: Str, companies: [Company], reach_screen: fn(BrowserTab)) {
  tab = open_on_phone()
  reach_screen(tab)
  buttons =
    List.filled_by(tab.count(css("{area} button")), i => css("{area} button:nth-of-type({i + 1})"))
  expect buttons.size >= 3
  for button in buttons { slide_off(tab, button) }
  for button in buttons {
    before = tab.screen()
    tab.click(button)
    after_click = screen_without_tooltip(tab)
    expect after_click != before
    for company in companies {
      reach_screen(tab)
      tap_in_company(tab, button, company)
      expect screen_without_tooltip(tab) == after_click
    }

    reach_screen(tab)
  }
}

fn begin_drive(tab: BrowserTab) {
  tab.store(:local, "muted", none)
  if tab.count(css(".menu")) == 0 {
    tab.press("r")
    tab.click("Pause")
    tab.click("All fields")
  }

  tab.click("Kitchen Garden")
  hold(tab, "up", 100ms)
}

test "each button at the top acts once for a tap, whatever another finger does" {
  set_time_limit(8m)
  expect_taps_to_act_as_clicks(".top-bar", Company.all, begin_drive)
}

test "each button in the pause dialog acts once for a tap, whatever another finger does" {
  set_time_limit(8m)
  expect_taps_to_act_as_clicks(".pause", Company.all, tab => {
    begin_drive(tab)
    tab.press("escape")
  })
}

// Each tap here takes a whole drive.
test "each button on the verdict acts once for a tap, alone or beside a sliding finger" {
  set_time_limit(12m)
  expect_taps_to_act_as_clicks(".tasting", [:nobody, :slides], tab => {
    begin_drive(tab)
    rush_to_verdict(tab, size: :phone)
  })
}
