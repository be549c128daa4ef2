// Suggests a plan for the seasons ahead. It's a sensible first draft, and not the best possible.
import ./audience
import ./box_office
import ./calendar { Season }
import ./classes { Class }
import ./habits
import ./plays { Play }
import ./program { Plan }
import ./readiness

// The company has kept this many plays going in every season that it was open.
pub const plays_a_season = 4

// `known` is the record with the teachers' answers. The revivals that they've booked are kept.
pub fn suggest(known: [Class]) -> Plan {
  claim every it in box_office.booked_revivals(known).revivals { result.revivals.has(it) }

  // No run that it adds can use up the audience of a booked one, however far ahead that is.
  claim every it in result.revivals {
    known.any(class => class.is_booked(it.play, it.season)) or every class in known {
      every later: Season { later <= it.season or not class.is_booked(it.play, later) }
    }
  }

  var plan = box_office.booked_revivals(known)
  for season in calendar.seasons_ahead {
    for play in choose(habits.forecast(known, plan), plan, season) { plan.set(play, season, true) }
  }

  plan
}

// Takes, one at a time, the ready play that adds the most children to the pool. As no class counts
// twice, that spreads the plays over the ages. In a tie, the play that has rested longest wins.
// The plays that are on stage already have taken their places, and count in the pool. A play
// that's booked for a later season is passed over, so that its audience is still fresh then.
fn choose(classes: [Class], plan: Plan, season: Season) -> List<Play> {
  claim result.size <= max(0, plays_a_season - plan.on_stage(season).size)
  claim every play in result { readiness.verdict(classes, plan, play, season) == :ready }
  claim every play in result { not is_booked_later(classes, play, season) }

  var ready = Play.all.filter(
    play => readiness.verdict(classes, plan, play, season) == :ready
      and not is_booked_later(classes, play, season)
  )
  kept = plan.on_stage(season)
  var chosen = List<Play>()
  for _ in kept.size..plays_a_season {
    invariant every play in ready + chosen {
      readiness.verdict(classes, plan, play, season) == :ready
        and not is_booked_later(classes, play, season)
    }

    best = ready.find_max_by(play => {
      pool = audience.count(classes, copy kept + copy chosen + [play], season).fresh.children
      (pool, -(plan.last_run([play], season) else 0))
    })

    chosen.push(ready.remove(best else break))
  }

  chosen
}

fn is_booked_later(classes: [Class], play: Play, season: Season) -> Bool {
  classes.any(class => class.later_booking(play, season) is not none)
}

test "a suggestion stages only plays that are ready, and fills next season" {
  record = habits.invent_record()
  plan = suggest(record)
  expected = habits.forecast(record, plan)
  for revival in plan.revivals {
    expect readiness.is_ready(audience.count(expected, [revival.play], revival.season))
  }

  expect plan.on_stage(2027).size == plays_a_season
  expect calendar.seasons_ahead.all(season => 1 <= plan.on_stage(season).size <= plays_a_season)
}

test "a play for other ages comes first, and then the one that has rested longest" {
  classes = [Class(:lesni, 'A', 2027, 30), Class(:lesni, 'A', 2019, 10)]
  expect choose(classes, Plan {}, 2027) == [:fireflies, :faust, :gingerbread, :robots]
}

test "plays that are on stage already take up places, even more than there are" {
  classes = [Class(:lesni, 'A', 2027, 30), Class(:lesni, 'A', 2019, 10)]
  var plan = Plan {}
  var found = List<List<Play>>()
  for play in [Play.fox, Play.golem, Play.goblin, Play.devil, Play.otesanek] {
    plan.set(play, 2027, true)
    found.push(choose(classes, plan, 2027))
  }

  expect found == [[:faust, :fireflies, :gingerbread], [:faust, :fireflies], [:faust], [], []]
}
