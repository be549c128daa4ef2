// Invents the town's classes, from the oldest that ever came to the youngest that's been born.
import random
import ./calendar
import ./classes { Class }
import ./town { School }

const largest_class = 28
const letters = ['A', 'B', 'C', 'D']
const earliest_start = calendar.first_season - calendar.top_grade + 1

// A year's first graders, as a percentage of the usual number. This loosely follows Czech births
// six years earlier, which peaked around 2008 and have fallen steeply since 2021.
table intake_percent(year: Int) -> Int {
  2005..=2009 => 84
  2010..=2012 => 94
  2013..=2016 => 106
  2017..=2027 => 100
  2028        => 92
  2029        => 84
  else        => 78
}

spec fn has_class(classes: [Class], school: School, started: Int) -> Bool {
  any class in classes { class.school == school and class.started == started }
}

// The classes are in order of the year that they started, and then of school and letter.
pub fn invent(seed: Int) -> List<Class> {
  claim result.all_distinct(class => class.identity())
  claim every class in result { class.visits.is_empty() }
  claim every year in earliest_start..=calendar.last_season {
    every school: School { has_class(result, school, year) }
  }

  var rng = random.new(seed)
  var all = List<Class>()
  for year in earliest_start..=calendar.last_season {
    for position, school in School.all {
      invariant all.all_distinct(class => class.identity())
      invariant every class in all {
        class.started < year or (class.started == year and Int(class.school) < position)
      }

      invariant every done in earliest_start..year {
        every s: School { has_class(all, s, done) }
      }

      invariant every s: School { Int(s) >= position or has_class(all, s, year) }

      children = school.intake * intake_percent(year) * rng.between(92, 108) / 10_000
      all.append(divide(school, u16(year), children))
    }
  }

  all
}

// Splits a school's first graders as evenly as it can, into as few classes as will hold them.
fn divide(school: School, started: u16, children: Int) -> List<Class> {
  claim result.all_distinct(class => class.letter)
  claim if children > 0 { has_class(result, school, started) }
  claim every class in result {
    class.school == school and class.started == started and class.visits.is_empty()
  }

  count = children.ceil_div(largest_class)
  List.filled_by(count, i => Class(school, letters[i], started, u8((children + i) / count)))
}

test "dividing a year's intake loses no child" {
  children = each(1..=112)
  divided = divide(:lesni, 2020, children)
  expect divided.sum(class => Int(class.children)) == children
  expect divided.all(class => 1 <= class.children <= largest_class)
}

test "no class is enrolled twice, and every grade of every season has one in each school" {
  all = invent(1)
  expect Set.of(all.map(class => (class.school, class.started, class.letter))).size == all.size
  for season in calendar.seasons {
    places = all.filter_map(class => class.grade_in(season).map(grade => (class.school, grade)))
    expect Set.of(places).size == School.all.size * calendar.top_grade
  }
}
