// A season is a school year, and is known by the year in which it starts.

// The theater opened in this season, so no class has seen anything earlier.
pub const first_season = 2013

// The visits are on record up to the end of this season.
pub const last_recorded = 2026

// Children start school at six, so the first graders of this season have just been born.
pub const last_season = 2032

pub type Season = Int where first_season <= it <= last_season

pub const next_season: Season = last_recorded + 1

pub const seasons: List<Season> = seasons_from(first_season)
pub const seasons_ahead: List<Season> = seasons_from(next_season)

// A Czech elementary school has nine grades, and a class stays together through all of them.
pub const top_grade = 9

pub type Grade = Int where 1 <= it <= top_grade

fn seasons_from(start: Season) -> List<Season> {
  var found = List<Season>()
  for season in start..=last_season { found.push(season) }

  found
}

pub fn is_ahead(season: Season) -> Bool { season > last_recorded }

pub fn label(year: Int) -> Text { "{year}/{((year + 1) % 100).zero_pad(2)}" }

expect label(2027) == "2027/28" and label(2008) == "2008/09"
expect seasons_ahead == [2027, 2028, 2029, 2030, 2031, 2032]
