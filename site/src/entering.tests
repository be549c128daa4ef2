// Enters the teachers' answers, as the director would.
import test_tabs { BrowserTab, css, open_tab }
import ./reading { figures, nobody }
import ./rules/calendar { Season }
import ./rules/plays { Play }

// `caption` is a button's, and `class` is written as in "4.A of ZŠ Lesní".
pub fn enter(tab: BrowserTab, caption: Str, play: Play, class: Str) {
  find_in_list(tab, class)
  tab.click("{caption}: {play.title} for {class}")
}

pub fn is_entered(tab: BrowserTab, caption: Str, play: Play, class: Str) -> Bool {
  find_in_list(tab, class)
  tab.attribute("{caption}: {play.title} for {class}", "aria-pressed") == "true"
}

pub fn find_in_list(tab: BrowserTab, class: Str) {
  tab.click("Who to invite")
  tab.type("Search the classes", class.replace(" of ", " "))
}

// Pencils in each play for the season, or rubs it out.
pub fn click_squares(tab: BrowserTab, plays: [Play], season: Str = "2027/28") {
  tab.click("Plan")
  for play in plays { tab.click("{play.title} in {season}") }
}

// The children that a play's square on Plan expects, in each season that it's penciled in for.
pub fn on_squares(tab: BrowserTab, play: Play) -> List<Text> {
  tab.click("Plan")
  tab.texts(css("#plan-{play.name} strong"))
}

pub fn penciled_for(tab: BrowserTab, season: Season) -> List<Play> {
  tab.click("Plan")
  label = calendar.label(season)
  Play.all.filter(play => tab.attribute("{play.title} in {label}", "aria-pressed") == "true")
}

pub fn open_with_three_answers() -> BrowserTab {
  tab = open_tab("/")
  tab.click("Pencil in for 2027/28")
  expect figures(tab, :devil) == [nobody, nobody, "68 classes (1,549 children)"]
  for school in ["U Radnice", "Komenského"] { enter(tab, "Booked", :devil, "4.A of ZŠ {school}") }
  enter(tab, "Declined", :devil, "3.A of ZŠ Komenského")
  tab.click("Box office")
  tab
}
