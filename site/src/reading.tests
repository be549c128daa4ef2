// Reads back what the page draws.
import test_tabs { BrowserTab, css }
import ./rules/plays { Play }

// The number in an element's only inline style, such as the 40 of "width: 40%".
pub fn styled_number(tab: BrowserTab, selector: Str) -> F64? {
  style = try tab.attribute(css(selector), "style")
  (try style.cut(':').1).replace(";", "").replace("%", "").trim().to_float()
}

pub const nobody = "0 classes (0 children)"

// The box office's counts of those that are booked, declined and only expected.
pub fn figures(tab: BrowserTab, play: Play) -> List<Text> {
  tab.click("Box office")
  tab.texts(css("#tally-{play.name} dd"))
}

// The box office's list of the classes that answered.
pub fn named(tab: BrowserTab) -> List<Text> {
  tab.texts(css(".answered tbody tr > *")).chunks(6).list().map(cells => cells[..5].join(", "))
}

// The squares on Plan that are penciled in, by play and then by season.
pub fn revivals(tab: BrowserTab) -> List<Text> {
  var found = List<Text>()
  for play in Play.all {
    squares = "#plan-{play.name} .slot[aria-pressed=true]"
    if tab.count(css(squares)) == 0 { continue }
    for column in 1..=6 {
      square = css("{squares}:nth-of-type({column})")
      if tab.count(square) == 1 { found.push(tab.name_of(square)) }
    }
  }

  found
}
