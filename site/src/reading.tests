// Reads back what the page draws. Most of these first go to the topic that they read.
import test_tabs { BrowserTab, css }
import ./entering { find_in_list }
import ./rules/calendar { Season }
import ./rules/plays { Play }

// The number in an element's only inline style, such as the 40 of "width: 40%".
pub fn styled_number(tab: BrowserTab, selector: Str) -> F64? {
  style = try tab.attribute(css(selector), "style")
  (try style.cut(':').1).replace(";", "").replace("%", "").trim().to_float()
}

pub const nobody = "0 classes (0 children)"

// The box office's counts of those that are booked, declined and only expected.
pub fn tally_of(tab: BrowserTab, play: Play) -> List<Text> {
  tab.click("Box office")
  tab.texts(css("#tally-{play.name} dd"))
}

// The box office's list of the classes that answered.
pub fn named(tab: BrowserTab) -> List<Text> {
  tab.texts(css(".answered tbody tr > *")).chunks(6).list().map(cells => cells[..5].join(", "))
}

// The squares on Plan that are penciled in, by play and then by season.
pub fn penciled(tab: BrowserTab) -> List<Text> {
  tab.click("Plan")
  var found = List<Text>()
  for play in Play.all {
    squares = "#plan-{play.name} .slot[aria-pressed=true]"
    if tab.count(css(squares)) == 0 { continue }
    for column in 1..=6 {
      square = css("{squares}:nth-of-type({column})")
      if tab.count(square) == 1 { found.push(tab.name_of(square)) }
    }
  }

  found
}

// The plays of those squares that are in the season.
pub fn penciled_for(tab: BrowserTab, season: Season) -> List<Play> {
  squares = penciled(tab)
  Play.all.filter(play => squares.has("{play.title} in {calendar.label(season)}"))
}

// The children that a play's square on Plan expects, in each season that it's penciled in for.
pub fn on_squares(tab: BrowserTab, play: Play) -> List<Text> {
  tab.click("Plan")
  tab.texts(css("#plan-{play.name} strong"))
}

// Whether the button is pressed in the class's row of the list to invite.
pub fn is_entered(tab: BrowserTab, caption: Str, play: Play, class: Str) -> Bool {
  find_in_list(tab, class)
  tab.attribute("{caption}: {play.title} for {class}", "aria-pressed") == "true"
}

// The plays under one of the repertoire's headings, such as "ready".
pub fn plays_in_group(tab: BrowserTab, name: Str) -> List<Text> {
  tab.texts(css("[data-group={name}] .title"))
}

pub fn chosen_titles(tab: BrowserTab) -> List<Text> {
  tab.texts(css(".repertoire .chosen .title")).sorted()
}
