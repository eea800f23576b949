// Puts bests and ghosts in the browser's storage, and reads the bests back from the menu.
import test_tabs { BrowserTab, css, open_blank_tab }
import ../rules/drivers { saved_best, saved_bests }
import ../rules/farm { Field }
import ../rules/ghost { Ghost }
import ../rules/records { Lunch }
import ./drives { rush_to_verdict }
import ./player { WindowSize, open_on_phone, use_window }

// Saves these as another tab would, in place of all the bests.
pub fn store_bests(tab: BrowserTab, bests: [(Field, Lunch)], is_heard: Bool = true) {
  text = saved_bests(bests.map(((field, best)) => (field, saved_best(best))))
  tab.store(:local, "records", text, is_heard: is_heard)
}

// Saves each ghost with its best, in the same way.
pub fn store_ghosts(tab: BrowserTab, ghosts: [(Field, Ghost)], is_heard: Bool = true) {
  store_bests(tab, ghosts.map(((field, ghost)) => (field, ghost.lunch)), is_heard: is_heard)
  for (field, ghost) in ghosts {
    tab.store(:local, "ghost.{field.name}", ghost.saved_text(), is_heard: is_heard)
  }
}

pub fn open_with_saved(records: Str) -> BrowserTab {
  tab = open_blank_tab()
  tab.store(:local, "records", records)
  tab.visit("/")
  tab.set_frame_rate(10)
  tab
}

pub fn open_with_ghosts(ghosts: [(Field, Ghost)], size: WindowSize = :quick) -> BrowserTab {
  tab = open_blank_tab()
  store_ghosts(tab, ghosts)
  use_window(tab, size)
  tab.visit("/")
  tab.set_frame_rate(10)
  tab
}

// Gives each field's medal on the menu, as a screen reader hears it after the button's name.
pub fn medals_on_menu(tab: BrowserTab) -> List<Text> {
  Field.all.map(field => {
    id = tab.attribute(field.title, "aria-describedby") else panic("it has no description")
    medal = css("li:nth-child({Int(field) + 1}) #{id}")
    if tab.is_visible(medal) { tab.name_of(medal) } else { "" }
  })
}

// What the menu says under a field that has no best.
const descriptions: List<Text> = [
  "Long slopes at noon",
  "In and out of the shade",
  "Hold on to your lunch",
  "Shadows that move",
  "Low sun, steep ground",
]

// A field, with the words, the stars and the medal that the menu gives it.
pub type MenuBest = (Field, Text, Int, Text)

// Every other field has to show no best.
pub fn expect_bests_on_menu(tab: BrowserTab, bests: [MenuBest]) {
  (words, medals) = (tab.texts(css("li small")), medals_on_menu(tab))
  for i, field in Field.all {
    shown = (field, words[i], tab.count(css("li:nth-child({i + 1}) .earned")), medals[i])
    expect shown
      == (bests.first_where(best => best.0 == field) else (field, descriptions[i], 0, ""))
  }
}

// Finishes a first drive while the browser's storage is full, which brings up the notice.
pub fn fail_to_save_best() -> BrowserTab {
  tab = open_on_phone()
  tab.set_storage_full(true)
  tab.tap("Kitchen Garden")
  rush_to_verdict(tab)
  expect tab.texts(css(".time, .counts .done")) == ["Kitchen Garden, in 18.3 s", "0 done"]
  tab
}

pub fn all_saved(tab: BrowserTab) -> List<(Text, Text?)> {
  tab.stored_keys(:local).map(key => (key, tab.stored(:local, key)))
}
