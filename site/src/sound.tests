import test_tabs { css, role, wait }
import ./rules/drivers { tilted_in_garden }
import ./testing/drives { drive_to_verdict, follow_twin, rush_to_verdict }
import ./testing/player { hold, line_up, open_garden, open_menu, shows_spray }

with test_tabs

test "muting is remembered" {
  tab = open_garden()
  tab.press("m")
  tab.reload()
  tab.click("The Orchard")
  expect tab.attribute("Mute", "aria-pressed") == "true"
  tab.click("Mute")
  expect tab.attribute("Mute", "aria-pressed") == "false"
}

test "a saved mute setting that can't be read counts as unmuted, and M replaces it" {
  set_time_limit(2m)
  tab = open_menu()
  tab.store(:local, "muted", "oops")
  tab.reload()
  tab.click("Kitchen Garden")
  expect tab.attribute("Mute", "aria-pressed") == "false" and tab.count(role(:alert)) == 0
  tab.press("m")
  tab.reload()
  tab.click("Kitchen Garden")
  expect tab.attribute("Mute", "aria-pressed") == "true"
}

// Notes each kind of sound that the page has made, and what it's making now.
shared type Ears { heard: Set<Text> = Set(), playing: Set<Text> = Set() }

fn Ears.hear(edit self, name: Str, is_playing: Bool) {
  if is_playing {
    @heard.add(name)
    @playing.add(name)
  } else {
    _ = @playing.swap_remove(name)
  }
}

Ears is Speakers {
  fn switch_on(self) {}
  fn sizzle(edit self, volume: F64) { @hear("sizzle", volume != 0.0) }
  fn hum(edit self, volume: F64, _frequency: F64) { @hear("hum", volume != 0.0) }
  fn hiss(edit self, volume: F64) { @hear("hiss", volume != 0.0) }
  fn ring(edit self, _frequency: F64, _seconds_from_now: F64) { @hear("bell", true) }
  fn stop_bells(edit self) { @hear("bell", false) }
}

test "a drive has a sizzle, a hum and a bell, unless it's muted" with Speakers = Ears {} {
  set_time_limit(3m)
  tab = open_garden()
  tab.click("Mute")
  line_up(tab)
  rush_to_verdict(tab)
  expect Speakers.heard.is_empty()

  tab.click("Try again")
  tab.click("Mute")
  line_up(tab)
  rush_to_verdict(tab)
  expect Speakers.heard == Set.of(["sizzle", "hum", "bell"])
}

test "muting at the verdict stops the bells" with Speakers = Ears {} {
  set_time_limit(3m)
  tab = open_garden()

  // This ends within a second of the verdict's opening, and a bell rings for longer than that.
  rush_to_verdict(tab)
  expect Speakers.playing == Set.of(["bell"])
  tab.press("m")
  expect Speakers.playing.is_empty()
}

test "muting silences whatever is playing, at any time and from any tab" with Speakers = Ears {} {
  set_time_limit(5m)
  tab = open_garden(size: :quick)
  for is_from_here in [false, true] {
    tab.press("r")
    line_up(tab)
    Speakers.heard = Set()
    for _ in 0..22 {
      hold(tab, "up", 1s)
      lasting = Speakers.playing.filter(name => name != "bell")
      if is_from_here { tab.press("m") } else { tab.store(:local, "muted", "true") }
      expect Speakers.playing.is_empty()

      // Unmuting brings back the sizzle and the hum, but doesn't ring for lunch again.
      if is_from_here { tab.press("m") } else { tab.store(:local, "muted", "false") }
      expect Speakers.playing == lasting
    }

    expect Speakers.heard == Set.of(["sizzle", "hum", "bell"])
  }
}

test "a splash hisses for as long as its spray lasts, and one that's refused doesn't"
    with Speakers = Ears {} {
  set_time_limit(3m)
  tab = open_garden(size: :quick)
  tab.press("f")
  hold(tab, "up", 500ms)
  for key in ["escape", "f", "escape"] { tab.press(key) }
  wait(100ms)
  expect not Speakers.heard.has("hiss")

  tab.press("f")
  expect Speakers.playing.has("hiss")
  wait(700ms)
  expect Speakers.playing.has("hiss")
  wait(100ms)
  expect not Speakers.playing.has("hiss")

  Speakers.heard = Set()
  tab.press("f")
  tab.press("r")
  rush_to_verdict(tab)
  tab.press("f")
  expect not Speakers.heard.has("hiss")
}

test "muting, pausing or starting over stops a hiss" with Speakers = Ears {} {
  set_time_limit(2m)
  tab = open_garden(size: :quick)
  for key in ["r", "escape", "m"] {
    tab.press("r")
    hold(tab, "up", 200ms)
    tab.press("f")
    expect Speakers.playing.has("hiss")
    tab.press(key)
    expect Speakers.playing.is_empty()
  }
}

test "a muted splash has its spray and saves the potato, with no sound" with Speakers = Ears {} {
  set_time_limit(8m)
  tab = open_garden(size: :quick)
  tab.press("m")
  line_up(tab)
  var twin = tilted_in_garden()
  follow_twin(tab, edit twin, :staller, until_ms: 26_000)
  expect not shows_spray(tab, twin)
  tab.press("f")
  twin.splash()
  follow_twin(tab, edit twin, :staller, until_ms: 26_100)
  expect shows_spray(tab, twin)
  drive_to_verdict(tab, twin, :staller)
  expect tab.texts(css(".time, .counts .done")) == ["Kitchen Garden, in 39.0 s", "100 done"]
  expect Speakers.heard.is_empty()
}
