import test_tabs { css, open_tab }
import ../testing/player { open_menu }

with test_tabs

test "the menu's line of keys mentions the splash" {
  tab = open_tab("/")
  expect tab.has_text(css(".keys"), "F to splash")
}

test "each field on the menu starts its own drive" {
  set_time_limit(2m)
  tab = open_menu()
  for title in ["Kitchen Garden", "The Orchard", "Molehill Meadow", "Windmill Hill", "Late Lunch"] {
    tab.click(title)
    expect tab.texts(css("h1")) == ["{title}"]
    tab.click("Pause")
    tab.click("All fields")
  }
}
