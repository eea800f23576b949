import test_tabs { css }
import ../rules/drivers { at_gate, cruiser, lunch }
import ../rules/farm { Field }
import ../testing/drives { drive_to_verdict, rush_to_verdict }
import ../testing/player { open_garden, open_menu }
import ../testing/saves { expect_bests_on_menu, medals_on_menu, open_with_saved, store_bests }

with test_tabs

test "the menu gives a best from before there were medals the one that its time shows" {
  set_time_limit(2m)
  tab = open_with_saved("\{}")
  for (done, ms, time, stars, medal) in [
    (100, 38_049, "38.0 s", 3, "Gold medal"),
    (100, 38_050, "38.1 s", 3, "Silver medal"),
    (100, 44_000, "44.0 s", 3, "Silver medal"),
    (100, 55_049, "55.0 s", 3, "Bronze medal"),
    (100, 55_050, "55.1 s", 3, ""),
    (99, 30_000, "30.0 s", 2, ""),
  ] {
    store_bests(tab, [(:garden, lunch(done, ms))])
    expect_bests_on_menu(tab, [(:garden, "Best: {done} done, in {time}", stars, medal)])
  }
}

test "each field's medal goes by its own times, has its own shape, and shows in a small window" {
  set_time_limit(2m)
  tab = open_menu()
  store_bests(tab, Field.all.map(field => (field, lunch(100, 45_500))))
  tab.resize(320, 480)
  expect medals_on_menu(tab)
    == ["Bronze medal", "Gold medal", "Silver medal", "Silver medal", "Silver medal"]
  outlines = [1, 2, 3].map(row => tab.attribute(css("li:nth-child({row}) .metal"), "d"))
  expect Set.of(outlines).size == 3 and not tab.overflows_horizontally(css(".menu, li button"))
}

test "each verdict shows its own medal and what the next needs, and the menu keeps the best one" {
  set_time_limit(5m)
  tab = open_garden()
  drive_to_verdict(tab, at_gate(:garden), cruiser(1.64))
  expect tab.texts(css(".time, .badge, h1, .award")) == [
    "Kitchen Garden, in 42.2 s",
    "Your best",
    "A perfect potato",
    "Silver medal. Gold needs 38 s.",
  ]
  expect tab.count(css(".earned")) == 3 and tab.name_of(css(".award svg")) == "Silver medal"

  tab.click("Try again")
  drive_to_verdict(tab, at_gate(:garden), cruiser(2.34))
  expect tab.texts(css(".time, .award")) == ["Kitchen Garden, in 37.1 s", "Gold medal!"]
  expect tab.name_of(css(".award svg")) == "Gold medal"

  tab.click("Try again")
  rush_to_verdict(tab)
  expect tab.texts(css(".award")) == ["Medals are for perfect potatoes."]
  expect tab.count(css(".award svg")) == 0
  tab.click("All fields")
  expect medals_on_menu(tab) == ["Gold medal", "", "", "", ""]
}
