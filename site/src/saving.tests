import test_tabs { BrowserTab, css }
import ./rules/drivers { at_gate, cruiser, gold_ghost, lunch, saved_best, saved_bests }
import ./testing/drives { drive_to_verdict, rush_to_verdict }
import ./testing/player { open_field, open_garden, open_menu, use_window }
import ./testing/saves {
  MenuBest, all_saved, expect_bests_on_menu, open_with_ghosts, open_with_saved, store_bests,
}

with test_tabs

test "each field's potato is kept under that field, and no other" {
  set_time_limit(5m)
  tab = open_menu()
  var menu = tab.texts(css("li small"))
  for i, (title, time) in [
    ("Kitchen Garden", "18.3 s"), ("The Orchard", "20.0 s"), ("Molehill Meadow", "20.2 s"),
    ("Windmill Hill", "21.7 s"), ("Late Lunch", "21.9 s"),
  ] {
    tab.reload()
    tab.click(title)
    rush_to_verdict(tab)
    menu[i] = "Best: 0 done, in {time}"
    tab.click("All fields")
    expect tab.texts(css("li small")) == menu
  }
}

test "a best that another tab saves during a drive is kept too" {
  set_time_limit(3m)
  tab = open_field("The Orchard")
  store_bests(tab, [(:mill, lunch(90, 41_500, burnt: 6))], is_heard: false)
  rush_to_verdict(tab)
  tab.reload()
  expect_bests_on_menu(tab, [
    (:orchard, "Best: 0 done, in 20.0 s", 0, ""),
    (:mill, "Best: 90 done, in 41.5 s", 2, ""),
  ])
}

// The counts don't add up, or there's no time, or it's only a word.
const damaged_bests: List<Text> = [
  `{"tally":{"raw":4,"done":99,"burnt":6},"ms":50000}`,
  `{"tally":{"raw":4,"done":90,"burnt":6}}`,
  `"oops"`,
]

fn open_with_damaged_orchard(damaged: Str) -> BrowserTab {
  open_with_saved(saved_bests([
    (:garden, saved_best(lunch(90, 41_500, burnt: 6))),
    (:orchard, damaged),
    (:mill, saved_best(lunch(100, 52_000))),
  ]))
}

const garden_and_mill: List<MenuBest> = [
  (:garden, "Best: 90 done, in 41.5 s", 2, ""),
  (:mill, "Best: 100 done, in 52.0 s", 3, "Silver medal"),
]

test "a damaged best hides no other, and they outlast the next save" {
  set_time_limit(5m)
  for damaged in damaged_bests {
    tab = open_with_damaged_orchard(damaged)
    expect_bests_on_menu(tab, garden_and_mill)
    tab.click("Molehill Meadow")
    rush_to_verdict(tab)
    tab.reload()
    expect_bests_on_menu(tab, garden_and_mill + [(:meadow, "Best: 0 done, in 20.2 s", 0, "")])
    tab.close()
  }
}

test "even a poor potato takes the place of a damaged best" {
  set_time_limit(3m)
  tab = open_with_damaged_orchard(damaged_bests[0])
  tab.click("The Orchard")
  rush_to_verdict(tab)
  tab.reload()
  expect_bests_on_menu(tab, garden_and_mill + [(:orchard, "Best: 0 done, in 20.0 s", 0, "")])
}

test "a best that's quicker than any cart counts as none, and a real drive takes its place" {
  set_time_limit(3m)
  times = [(Field.garden, -5000), (:orchard, 14_999), (:meadow, 15_000), (:mill, 50_000)]
  entries = times.map(((field, ms)) => (field, saved_best(lunch(100, ms))))
  tab = open_with_saved(saved_bests(entries))
  use_window(tab, :laptop)
  var bests: List<MenuBest> = [
    (:meadow, "Best: 100 done, in 15.0 s", 3, "Gold medal"),
    (:mill, "Best: 100 done, in 50.0 s", 3, "Silver medal"),
  ]
  expect_bests_on_menu(tab, bests)

  tab.click("Kitchen Garden")
  rush_to_verdict(tab)
  tab.click("All fields")
  bests.push((:garden, "Best: 0 done, in 18.3 s", 0, ""))
  expect_bests_on_menu(tab, bests)
  tab.reload()
  expect_bests_on_menu(tab, bests)
  expect tab.stored(:local, "records")?.contains("orchard") == false
}

test "text that's too damaged to be a list of bests is set aside, and a new list begins" {
  set_time_limit(3m)
  tab = open_with_saved("oops")
  expect_bests_on_menu(tab, [])
  tab.click("Kitchen Garden")
  rush_to_verdict(tab)
  tab.reload()
  expect_bests_on_menu(tab, [(:garden, "Best: 0 done, in 18.3 s", 0, "")])
  expect tab.stored(:local, "records.unread") == "oops"
}

test "a quicker but worse potato leaves the best as it was, and a better one takes its place" {
  set_time_limit(4m)
  tab = open_garden()
  store_bests(tab, [(:garden, lunch(90, 41_500, burnt: 6))])
  rush_to_verdict(tab)
  tab.reload()
  expect_bests_on_menu(tab, [(:garden, "Best: 90 done, in 41.5 s", 2, "")])

  tab.click("Kitchen Garden")
  drive_to_verdict(tab, at_gate(:garden), cruiser(1.64))
  tab.reload()
  expect_bests_on_menu(tab, [(:garden, "Best: 100 done, in 42.2 s", 3, "Silver medal")])
}

test "a best that can't be saved at all is reported, and lasts until the page is left" {
  set_time_limit(3m)
  tab = open_with_ghosts([(:garden, gold_ghost(:garden))])
  before = all_saved(tab)
  tab.set_storage_full(true)
  tab.click("The Orchard")
  rush_to_verdict(tab)
  expect tab.screen().contains("couldn't be saved")
  tab.click("Try again")
  tab.click("Pause")
  tab.click("All fields")
  expect tab.texts(css("li small"))[1] == "Best: 0 done, in 20.0 s" and all_saved(tab) == before
}
