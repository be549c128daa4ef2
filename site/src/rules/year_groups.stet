// The grade-by-year grid. A year group is the classes that started school together, and it climbs
// the grid along a diagonal: one grade up for each season to the right.
import ./audience { Audience, Standing }
import ./calendar { Grade, Season }
import ./classes { Class }
import ./plays { Play }

// A year group keeps its classes in the same order in every season, so each has its own seat.
pub fn in_grade(classes: [Class], grade: Grade, season: Season) -> List<Class> {
  claim result == classes.filter(class => class.grade_in(season) == grade)

  classes.filter(class => class.started == season - grade + 1)
}

// Next season, the grade above holds the very same classes, with all that they've seen.
pub proof fn moves_up_whole(classes: [Class], grade: Grade, season: Season) {
  require grade < calendar.top_grade and season < calendar.last_season
  claim in_grade(classes, grade + 1, season + 1) == in_grade(classes, grade, season)
}

pub data Cell { grade: Grade, season: Season, seats: List<Standing>, audience: Audience }

pub fn cell(classes: [Class], plays: [Play], grade: Grade, season: Season) -> Cell {
  spec seated = in_grade(classes, grade, season)
  claim result.seats == seated.map(class => audience.standing(class, plays, season))
  claim result.audience == audience.count(seated, plays, season)

  group = in_grade(classes, grade, season)
  Cell {
    grade,
    season,
    seats: group.map(class => audience.standing(class, plays, season)),
    audience: audience.count(group, plays, season),
  }
}
