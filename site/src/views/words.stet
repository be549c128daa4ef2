// Phrases that several views share.
import ../rules/calendar { Season }
import ../rules/counting { Count }
import ../rules/plays { Play }
import ../rules/town { District }

pub fn grades(play: Play) -> Text { "grades {play.youngest}–{play.oldest}" }

pub fn children(count: Int) -> Text {
  if count == 1 { "1 child" } else { "{count.with_commas()} children" }
}

pub fn classes(count: Int) -> Text { count.with_noun("class", "classes") }

pub fn classes_and_children(count: Count) -> Text {
  "{classes(count.classes)} ({children(count.children)})"
}

pub fn two_bookings(season: Season, one: Play, other: Play) -> Text {
  "two bookings in {calendar.label(season)}, {one.title} and {other.title}"
}

pub fn place(district: District?) -> Text { district?.title else "Loutkov" }

pub fn selection(plays: [Play]) -> Text {
  match plays {
    [] => "a chosen play"
    [only] => only.title
    else => "the {plays.size} chosen plays"
  }
}

pub fn short_season(season: Season) -> Text { calendar.label(season)[2..] }

pub fn came(season: Season) -> Str {
  if calendar.is_ahead(season) { "expected" } else { "came" }
}

pub fn who_came(season: Season) -> Str {
  if calendar.is_ahead(season) { "who are expected" } else { "who came" }
}
