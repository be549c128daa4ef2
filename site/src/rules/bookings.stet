// Invents the bookings. The same teachers make the past ones and the expected ones, by the same
// habits, so a forecast is just the record carried on.
import random { Rng }
import ./calendar { Season }
import ./classes { Class }
import ./enrollment
import ./plays { Play }
import ./program { Plan }

// Any number would do. It's fixed so that a link shows everyone the same town.
const seed = 1920

// A class that comes once in a season has this chance, in percent, of affording a second trip.
const second_trip_percent = 65

// Every class, with its visits up to the end of the record.
pub fn invent_record() -> List<Class> {
  claim result.all_distinct(class => class.identity())

  var all = enrollment.invent(seed)
  for season in calendar.seasons { run_season(edit all, Plan {}.on_stage(season), season) }

  all
}

// The same classes, with the visits that they're expected to make if the plan goes ahead.
pub fn forecast(record: [Class], plan: Plan) -> List<Class> {
  var all = record.list()
  for season in calendar.seasons_ahead { run_season(edit all, plan.on_stage(season), season) }

  all
}

fn run_season(edit all: List<Class>, on_stage: [Play], season: Season) {
  if on_stage.is_empty() { return }
  for index in 0..all.size {
    if all[index].grade_in(season) is none { continue }

    // Each class has its own dice for each season, so a change of plan never alters a teacher's
    // tastes, only what's on offer.
    var rng = random.stream(seed, index * 10_000 + season)
    book_trips(edit all[index], on_stage, season, edit rng)
  }
}

fn book_trips(edit class: Class, on_stage: [Play], season: Season, edit rng: Rng) {
  var trips_left = trips_allowed(class, edit rng)
  for play in wish_list(edit rng) {
    if trips_left > 0 and on_stage.has(play) and class.book(play, season) { trips_left -= 1 }
  }
}

fn trips_allowed(class: Class, edit rng: Rng) -> Int {
  if rng.below(100) >= class.school.district.keenness { return 0 }
  if rng.below(100) < second_trip_percent { 2 } else { 1 }
}

// The plays that a teacher would like to book, with the favorite first.
fn wish_list(edit rng: Rng) -> List<Play> {
  var liked = Play.all.filter(play => rng.below(100) < play.appeal)
  rng.shuffle(edit liked)
  liked
}
