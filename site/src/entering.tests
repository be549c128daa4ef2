// Does on the page what the director would. reading.tests reads back what comes of it.
import test_tabs { BrowserTab }
import ./rules/plays { Play }

// Classes that are fresh for Kate and the Devil, by their names of 2027/28.
pub const komenskeho = "4.A of ZŠ Komenského"
pub const radnice = "4.A of ZŠ U Radnice"
pub const druzstevni = "4.A of ZŠ Družstevní"
pub const lesni = "2.A of ZŠ Lesní"

pub const put_off = "Put off to 2028/29: Kate and the Devil"

// `caption` is a button's, and `class` is written as in "4.A of ZŠ Lesní".
pub fn enter(tab: BrowserTab, caption: Str, play: Play, class: Str) {
  find_in_list(tab, class)
  tab.click("{caption}: {play.title} for {class}")
}

pub fn find_in_list(tab: BrowserTab, class: Str) {
  tab.click("Who to invite")
  tab.type("Search the classes", class.replace(" of ", " "))
}

// Pencils in each play for the season, or rubs it out.
pub fn click_squares(tab: BrowserTab, plays: [Play], season: Str = "2027/28") {
  tab.click("Plan")
  for play in plays { tab.click("{play.title} in {season}") }
}

pub fn press_if_offered(tab: BrowserTab, topic: Str, target: Str) {
  tab.click(topic)
  if tab.count(target) == 1 and tab.is_enabled(target) { tab.click(target) }
}

pub fn undo_everything(tab: BrowserTab) {
  while tab.count("Undo") > 0 { tab.click("Undo") }
}

// Nothing that the steps change can be saved.
pub fn while_full(tab: BrowserTab, steps: fn()) {
  tab.set_storage_full(true)
  steps()
  tab.set_storage_full(false)
}
