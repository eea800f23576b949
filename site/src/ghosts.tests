// Racing a ghost, and when one is saved. saving.tests has the bests themselves.
import test_tabs { BrowserTab, css, wait }
import ./rules/drivers {
  at_gate, cruiser, ghost_of, gold_ghost, lunch, lunch_from, saved_best, saved_bests,
}
import ./rules/farm { Field }
import ./rules/ghost { Ghost }
import ./rules/trail { Trail }
import ./testing/drives { drive_to_verdict, rush_to_verdict }
import ./testing/player { hold, open_garden, stand_until, use_window }
import ./testing/saves {
  all_saved, medals_on_menu, open_with_ghosts, open_with_saved, store_ghosts,
}

with test_tabs

fn clock_and_gap(tab: BrowserTab) -> List<Text> { tab.texts(css(".elapsed, .gap")) }

fn silver_ghost() -> Ghost { ghost_of(:garden, cruiser(1.64)) }

fn has_ghost(tab: BrowserTab, field: Field) -> Bool {
  tab.reload()
  tab.click(field.title)
  shown = clock_and_gap(tab)
  expect shown == ["0.0 s"] or shown == ["0.0 s", "Level"]
  shown.size == 2
}

test "the ghost keeps to my clock, and an abandoned or worse drive leaves it as it was" {
  set_time_limit(4m)
  gold = gold_ghost(:garden)
  expect gold.cart_at(10_000).x.is_near(24.0, 0.1)
  tab = open_with_ghosts([(:garden, gold)])
  before = all_saved(tab)
  tab.click("Kitchen Garden")
  wait(2s)
  expect clock_and_gap(tab) == ["0.0 s", "Level"]
  stand_until(tab, 10s)
  expect clock_and_gap(tab) == ["10.0 s", "24 m behind"]
  tab.press("escape")
  wait(5s)
  tab.press("escape")
  expect clock_and_gap(tab) == ["10.0 s", "24 m behind"]
  hold(tab, "down", 30s)
  expect clock_and_gap(tab) == ["40.0 s", "100 m behind"]

  tab.press("r")
  expect clock_and_gap(tab) == ["0.0 s", "Level"]
  hold(tab, "up", 10s)
  expect clock_and_gap(tab) == ["10.0 s", "27 m ahead"]
  rush_to_verdict(tab)
  expect tab.texts(css(".time, .counts .done")) == ["Kitchen Garden, in 18.3 s", "0 done"]
  tab.click("All fields")
  expect all_saved(tab) == before and medals_on_menu(tab)[0] == "Gold medal"
  expect has_ghost(tab, :garden) and not has_ghost(tab, :orchard)
}

test "a best from before there were ghosts has none" {
  set_time_limit(2m)
  tab = open_with_saved(saved_bests([(:garden, saved_best(lunch(100, 38_049)))]))
  expect not has_ghost(tab, :garden)
}

test "a best with no star has no ghost" {
  set_time_limit(3m)
  tab = open_garden()
  rush_to_verdict(tab)
  expect tab.texts(css(".time, h1, .award"))
    == ["Kitchen Garden, in 18.3 s", "You could still plant it", "Medals are for perfect potatoes."]
  tab.click("Try again")
  expect clock_and_gap(tab) == ["0.0 s"] and tab.stored_keys(:local) == ["records"]
  tab.reload()
  expect tab.texts(css("li small"))[0] == "Best: 0 done, in 18.3 s"
}

test "a drive keeps its ghost when another tab saves a better one, and the next drive has that" {
  set_time_limit(5m)
  (silver, gold) = (silver_ghost(), gold_ghost(:garden))
  tab = open_with_ghosts([(:garden, silver)])
  expect tab.attribute(css("#medal-garden"), "aria-label") == "Silver medal"
  tab.click("Kitchen Garden")
  store_ghosts(tab, [(:garden, gold)])
  drive_to_verdict(tab, at_gate(:garden), cruiser(1.88))
  expect tab.texts(css(".time, .badge, .award"))
    == ["Kitchen Garden, in 40.0 s", "Silver medal. Gold needs 38 s."]
  tab.click("All fields")
  expect medals_on_menu(tab)[0] == "Gold medal"
  use_window(tab, :quick)
  tab.click("Kitchen Garden")
  stand_until(tab, 37s)
  expect clock_and_gap(tab) == ["37.0 s", "100 m behind"]

  // The silver drive was still some way from the table then.
  store_ghosts(tab, [(:garden, silver)])
  tab.press("r")
  stand_until(tab, 1s)
  store_ghosts(tab, [(:garden, gold)])
  hold(tab, "down", 36s)
  expect clock_and_gap(tab) == ["37.0 s", "{silver.cart_at(37_000).x.to_fixed(0)} m behind"]
  expect silver.cart_at(37_000).x < 95.0
}

test "a tab that missed another's best still races that best's ghost" {
  set_time_limit(2m)
  tab = open_with_ghosts([(:garden, silver_ghost())])
  store_ghosts(tab, [(:garden, gold_ghost(:garden))], is_heard: false)
  tab.click("Kitchen Garden")
  stand_until(tab, 10s)
  expect clock_and_gap(tab) == ["10.0 s", "24 m behind"]
}

test "a ghost that's damaged, or is an earlier best's, costs nothing but itself" {
  set_time_limit(3m)
  garden = gold_ghost(:garden)
  tab = open_with_ghosts([(:garden, garden), (:orchard, gold_ghost(:orchard))], size: :laptop)
  for damaged in [
    "oops",
    garden.saved_text().replace("[40,", "[41,"),
    silver_ghost().saved_text(),
  ] {
    tab.store(:local, "ghost.garden", damaged)
    tab.reload()
    expect tab.texts(css("li small"))[..2]
      == ["Best: 100 done, in 36.7 s", "Best: 100 done, in 43.5 s"]
    expect medals_on_menu(tab)[..2] == ["Gold medal", "Gold medal"]
    expect not has_ghost(tab, :garden) and has_ghost(tab, :orchard)
  }
}

test "a ghost changes nothing of my drive, which is then saved as the next ghost" {
  set_time_limit(5m)
  tab = open_with_ghosts([(:garden, silver_ghost())])
  tab.click("Kitchen Garden")

  // The twin has no ghost.
  driver = cruiser(2.34)
  twin = drive_to_verdict(tab, at_gate(:garden), driver)
  expect tab.stored(:local, "records") == saved_bests([(:garden, saved_best(lunch_from(twin)))])
  saved = Ghost.from_saved(tab.stored(:local, "ghost.garden") else "", lunch_from(twin))
    else panic("no ghost was saved")
  var again = at_gate(:garden)
  while not again.has_arrived() {
    again.advance(driver.controls(again), driver.look_ms())
    (seen, was) = (saved.cart_at(again.ms), again.cart)
    expect seen.x.is_near(was.x, 0.01) and seen.lean.is_near(was.lean, 0.001)
    expect seen.tilt.is_near(was.tilt, 0.001)
  }

  tab.click("Try again")
  expect clock_and_gap(tab) == ["0.0 s", "Level"]
}

test "a better potato that took over five minutes is the best, and the old ghost goes" {
  set_time_limit(5m)
  good = Ghost.of(lunch(90, 41_500), Trail()) else panic("it has two stars")
  tab = open_with_ghosts([(:garden, good)])
  tab.click("Kitchen Garden")
  expect clock_and_gap(tab) == ["0.0 s", "Level"]

  // With the dish facing away, the potato is as cold at the end of this as at the start.
  var twin = at_gate(:garden)
  hold(tab, "left", 800ms)
  twin.advance([:tilt_left], 800)
  tab.key_down("down")
  hold(tab, "up", 257_100ms)
  twin.advance([:go, :brake], 257_100)
  hold(tab, "right", 1000ms)
  twin.advance([:tilt_right, :brake], 1000)
  tab.key_up("down")
  drive_to_verdict(tab, twin, cruiser(1.88))
  expect tab.texts(css(".time, .badge, .award, .counts .done"))
    == ["Kitchen Garden, in 301.0 s", "Your best", "Bronze needs 55 s.", "100 done"]
  expect tab.stored_keys(:local) == ["records"] and not has_ghost(tab, :garden)
}

// Leaves the browser's storage with room for just this many more characters.
fn leave_room(tab: BrowserTab, room: Int) {
  used = all_saved(tab).sum(((key, text)) => key.size + (text?.size else 0))
  tab.store(:local, "x", "x".repeat(5 * 1024 * 1024 - used - 1 - room))
}

test "with room for a best but not its ghost, the best is saved, and has no ghost" {
  set_time_limit(5m)

  // The old ghost has a third as many frames as the new one will.
  slower = ghost_of(:orchard, cruiser(1.94, look_ms: 300))
  tab = open_with_ghosts([(:garden, gold_ghost(:garden)), (:orchard, slower)])
  leave_room(tab, 100)
  tab.click("The Orchard")
  drive_to_verdict(tab, at_gate(:orchard), cruiser(1.82, look_ms: 300))
  expect tab.texts(css(".badge, .award, [role=alert]")) == ["Your best", "Gold medal!"]
  tab.reload()
  expect tab.texts(css("li small"))[1] == "Best: 100 done, in 45.2 s"
  expect not has_ghost(tab, :orchard) and has_ghost(tab, :garden)
}

test "when ghosts have taken the last of the room, one makes way for a best" {
  set_time_limit(3m)
  tab = open_with_ghosts([(:garden, gold_ghost(:garden)), (:orchard, gold_ghost(:orchard))])
  leave_room(tab, 0)
  tab.click("Molehill Meadow")
  rush_to_verdict(tab)
  expect not tab.screen().contains("couldn't be saved")
  tab.reload()
  expect tab.texts(css("li small"))[..3]
    == ["Best: 100 done, in 36.7 s", "Best: 100 done, in 43.5 s", "Best: 0 done, in 20.2 s"]
  expect has_ghost(tab, :garden) != has_ghost(tab, :orchard)
}
