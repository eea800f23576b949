import test_tabs { BrowserTab, css, open_tab, wait }
import ../rules/drivers { at_gate }
import ../rules/geometry { turned }
import ../testing/player { color_in_field, hold, open_field, open_garden }

with test_tabs

test "the farm is drawn with blue sky over green grass" {
  tab = open_tab("/")
  wait(100ms)
  sky = tab.color_at(css(".stage"), 5.0, 5.0)
  grass = tab.color_at(css(".stage"), 5.0, 795.0)
  expect sky.b > sky.g > sky.r and grass.g > max(grass.r, grass.b)
}

// Sunbeams are yellow stripes, where the plain sky is smooth.
fn has_sunbeams(tab: BrowserTab, x: F64, y: F64) -> Bool {
  reds = List.filled_by(7, i => tab.color_at(css(".stage"), x + F64(i), y).r).sorted()
  reds[6] - reds[0] > 20
}

test "the sunbeams are drawn from the sun's side of the sky" {
  // The dish is 435 pixels from the left. The garden's sun is ahead, and the orchard's is behind.
  tab = open_garden()
  expect has_sunbeams(tab, 540.0, 260.0) and not has_sunbeams(tab, 330.0, 260.0)
  tab.click("Pause")
  tab.click("All fields")
  tab.click("The Orchard")
  wait(200ms)
  expect has_sunbeams(tab, 330.0, 260.0) and not has_sunbeams(tab, 540.0, 260.0)
}

fn red_at(tab: BrowserTab, x: F64, y: F64) -> Int { tab.color_at(css(".stage"), x, y).r }

test "a cloud and its shadow are drawn where they have drifted to" {
  set_time_limit(2m)
  tab = open_field("Windmill Hill", size: :picture)
  wait(100ms)
  expect red_at(tab, 576.0, 46.0) < 100
    and red_at(tab, 590.0, 140.0) > red_at(tab, 470.0, 140.0) - 5

  // In eight seconds it drifts from 19 m ahead, which is off the screen, to 12.6 m.
  tab.key_down("down")
  hold(tab, "up", 8s)
  expect red_at(tab, 576.0, 46.0) > 200
    and red_at(tab, 590.0, 140.0) < red_at(tab, 470.0, 140.0) - 15
}

test "a windmill's sails are drawn where the rays meet them" {
  set_time_limit(3m)
  tab = open_field("Late Lunch", size: :picture)
  var drive = at_gate(:sunset)
  for ms in [9000, 700] {
    hold(tab, "up", Duration.from_ms(ms))
    drive.advance([:go], ms)
    for sail in drive.course.sails_of(50.0, drive.seconds()) {
      // This spot is on the cloth, between the spars.
      spot = sail.center + turned(point(-0.48, 0.2), sail.angle)
      expect color_in_field(tab, drive, spot).g > 230
    }
  }
}
