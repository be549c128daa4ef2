// A slow, plain account of the audience, for the page tests to check the screen against. It takes
// only the raw visits from the rules, and walks each class up the school with a list of what it
// has seen.
import ./rules/bookings
import ./rules/plays { Play }
import ./rules/program { Plan }
import ./rules/town { District }

// One class in one season.
pub data Pupils {
  season: Int,
  grade: Int,
  letter: Char,
  school: Text,
  district: District,
  children: Int,
  has_seen: List<Play>,
  sees_now: List<Play>,
}

pub fn roll(plan: Plan) -> List<Pupils> {
  var found = List<Pupils>()
  for class in bookings.forecast(bookings.invent_record(), plan) {
    var has_seen = List<Play>()
    for grade in 1..=9 {
      season = Int(class.started) + grade - 1
      sees_now = class.visits.filter(visit => visit.season == season).map(visit => visit.play)
      found.push(Pupils {
        season,
        grade,
        letter: class.letter,
        school: class.school.title,
        district: class.school.district,
        children: class.children,
        has_seen,
        sees_now,
      })

      has_seen.extend(sees_now)
    }
  }

  found
}

const recorded = roll(Plan {})

pub fn at_school(season: Int, district: District? = none) -> List<Pupils> {
  recorded.filter(p => p.season == season and (district is none or district == p.district))
}

pub fn Pupils.is_of_age(self, plays: [Play]) -> Bool {
  plays.any(play => @grade >= play.youngest and @grade <= play.oldest)
}

pub fn Pupils.is_fresh(self, plays: [Play]) -> Bool {
  plays.any(play => @is_of_age([play]) and not @has_seen.has(play))
}

pub fn Pupils.comes(self, plays: [Play]) -> Bool { plays.any(play => @sees_now.has(play)) }

pub fn children(all: [Pupils], is_counted: fn(Pupils) -> Bool) -> Int {
  all.filter(p => is_counted(p)).sum(p => p.children)
}

pub fn percent_fresh(all: [Pupils], plays: [Play]) -> Int {
  100 * children(all, p => p.is_fresh(plays)) / children(all, p => p.is_of_age(plays))
}
