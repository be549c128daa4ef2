import ./audience
import ./program { Revival }

const record = invent_record()

fn came(all: [Class], play: Play, season: Season) -> Int {
  audience.count(all, [play], season).came.children
}

fn plan_of(revivals: [(Play, Season)]) -> Plan {
  Plan { revivals: revivals.map(((play, season)) => Revival { play, season }) }
}

test "a play has bookings in just the seasons that it was on stage" {
  for season in calendar.seasons {
    expect Play.all.filter(play => came(record, play, season) > 0) == Plan {}.on_stage(season)
  }
}

test "a forecast keeps the record, and adds at most two trips a season to staged plays" (
  plan: Plan,
) {
  for index, class in forecast(record, plan) {
    expect class.visits.filter(visit => not calendar.is_ahead(visit.season)) == record[index].visits
    expect class.visits.all(visit => plan.stages(visit.play, visit.season))
    expect class.visits.all(visit => class.visits.count(other => other.season == visit.season) <= 2)
  }
}

test "a second season of the same play draws fewer children than a rested one" {
  tired = forecast(record, plan_of([(:devil, 2027), (:devil, 2028)]))
  rested = forecast(record, plan_of([(:devil, 2028)]))
  expect came(tired, :devil, 2028) < came(rested, :devil, 2028)
}

test "a play loses classes to a rival for the same grades, and none to a play for others" {
  alone = came(forecast(record, plan_of([(:fireflies, 2027)])), :fireflies, 2027)
  with_rival = forecast(record, plan_of([(:fireflies, 2027), (:gingerbread, 2027)]))
  with_other = forecast(record, plan_of([(:fireflies, 2027), (:faust, 2027)]))
  expect came(with_rival, :fireflies, 2027) < alone
  expect came(with_other, :fireflies, 2027) == alone
}

// The claims on `forecast` would all hold if it booked nobody.
test "a play that's penciled in draws an audience" (plays: List<Play>) {
  plan = plan_of(calendar.seasons_ahead.flat_map(season => plays.map(play => (play, season))))
  expected = forecast(record, plan)
  for season in calendar.seasons_ahead {
    expect Play.all.all(play => (came(expected, play, season) > 0) == plays.has(play))
  }
}

// The suggestion counts on this, since it settles one season before it looks at the next.
test "what's penciled in for later never changes who is expected sooner" (plan: Plan) {
  until = each(2027, 2029, 2031)
  sooner = forecast(record, Plan { revivals: plan.revivals.filter(it => it.season <= until) })
  for index, class in forecast(record, plan) {
    expect class.visits.filter(visit => visit.season <= until) == sooner[index].visits
  }
}
