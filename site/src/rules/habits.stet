// The teachers' habits, which make up the visits on record and those that are only expected. So a
// forecast is just the record carried on. A booking comes from an answer, and never from a habit.
import random { Rng }
import ./calendar { Season }
import ./classes { Class, trips }
import ./enrollment
import ./plays { Play }
import ./program { Plan }

// Any number would do. It's fixed so that a link shows everyone the same town.
const seed = 1920

// A class that comes once in a season has this chance, in percent, of affording a second trip.
const second_trip_percent = 65

// `after` is the same class as `before`, with all of its visits and perhaps some more.
pub spec fn carries_on(before: Class, after: Class) -> Bool {
  after.identity() == before.identity()
    and after.children == before.children
    and after.answers == before.answers
    and before.visits.is_prefix_of(after.visits)
}

// Every class, with its visits up to the end of the record.
pub fn invent_record() -> List<Class> {
  spec enrolled = enrollment.invent(seed)
  claim result.size == enrolled.size and every i, class in result { carries_on(enrolled[i], class) }
  claim result.all_distinct(class => class.identity())
  claim every class in result {
    every visit in class.visits {
      visit.season <= calendar.last_recorded and Plan {}.stages(visit.play, visit.season)
    }
  }

  claim every class in result {
    every season: Season { trips(class, season) <= 2 }
  }

  var all = enrollment.invent(seed)
  for season in calendar.seasons { run_season(edit all, Plan {}.on_stage(season), season) }

  all
}

// The same classes, with the visits that they're expected to make if the plan goes ahead. What a
// class has booked is among its visits from the start, so it's never expected at that play sooner.
pub fn forecast(known: [Class], plan: Plan) -> List<Class> {
  claim result.size == known.size
  claim every i, class in result { carries_on(known[i], class) }
  claim every i, class in result {
    every visit in class.visits {
      known[i].visits.has(visit)
        or (visit.season > calendar.last_recorded and plan.has(visit.play, visit.season))
    }
  }

  claim every i, class in result {
    every season: Season { trips(class, season) <= max(2, trips(known[i], season)) }
  }

  var all = known.list()
  for season in calendar.seasons_ahead { run_season(edit all, plan.on_stage(season), season) }

  all
}

// All that a season does to a class is to add visits to plays that are on stage in it, until it has
// two.
spec fn is_after_season(before: Class, after: Class, on_stage: [Play], season: Season) -> Bool {
  carries_on(before, after)
    and trips(after, season) <= max(2, trips(before, season))
    and (every other: Season {
      other == season or trips(after, other) == trips(before, other)
    })
    and every visit in after.visits[before.visits.size..] {
      visit.season == season and on_stage.has(visit.play)
    }
}

fn run_season(edit all: List<Class>, on_stage: [Play], season: Season) {
  claim all.size == (old all).size
  claim every i, class in all { is_after_season((old all)[i], class, on_stage, season) }

  if on_stage.is_empty() { return }
  for index in 0..all.size {
    if all[index].grade_in(season) is none { continue }

    // Each class has its own dice for each season, so a change of plan never alters a teacher's
    // tastes, only what's on offer.
    var rng = random.stream(seed, index * 10_000 + season)
    add_usual_trips(edit all[index], on_stage, season, edit rng)
  }
}

fn add_usual_trips(edit class: Class, on_stage: [Play], season: Season, edit rng: Rng) {
  claim is_after_season(old class, class, on_stage, season)

  booked = class.visits.count(visit => visit.season == season)
  var trips_left = trips_allowed(class, edit rng) - booked
  for play in wish_list(edit rng) {
    if trips_left > 0 and on_stage.has(play) and class.add_unbooked_visit(play, season) {
      trips_left -= 1
    }
  }
}

fn trips_allowed(class: Class, edit rng: Rng) -> Int {
  if rng.below(100) >= class.school.district.keenness { return 0 }
  if rng.below(100) < second_trip_percent { 2 } else { 1 }
}

// The plays that a teacher would like to see, with the favorite first.
fn wish_list(edit rng: Rng) -> List<Play> {
  var liked = Play.all.filter(play => rng.below(100) < play.appeal)
  rng.shuffle(edit liked)
  liked
}
