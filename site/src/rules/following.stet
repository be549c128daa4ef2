// Picks out the one class whose way up the school is traced on the grid.
import ./calendar { Grade, Season }
import ./classes { Class }

// With nothing else to go on, follow a class that's old enough to have a story.
const usual_year = 2022

// If the class isn't among these, as when the district changes, another of its year stands in.
pub fn find(classes: [Class], id: Str) -> Class? {
  claim if result is some(found) { classes.has(found) }
  claim if any class in classes { class.id() == id } { result is some(found) and found.id() == id }

  year = id.cut('-').0.to_int() else usual_year
  classes.first_where(class => class.id() == id)
    else classes.first_where(class => class.started == year)
    else classes.first_where(class => class.started == usual_year)
}

// The grade in which to look for a class, which is the nearest one if it isn't at school.
pub fn nearest_grade(class: Class, season: Season) -> Grade {
  (season - class.started + 1).clamp(1, calendar.top_grade)
}

test "a class that can't be found gives way to one of its year, or to the usual one" {
  all = [Class(:lesni, 'A', 2022, 20), Class(:lesni, 'A', 2024, 20), Class(:lesni, 'B', 2024, 20)]
  expect find(all, "2024-lesni-B")?.id() == "2024-lesni-B"
  expect find(all, "2024-hrazi-B")?.id() == "2024-lesni-A"
  expect find(all, each("", "1066-lesni-A", "-"))?.id() == "2022-lesni-A"
}
