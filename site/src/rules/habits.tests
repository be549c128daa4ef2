import ./answer_ledger { AnswerLedger }
import ./answers { Reply }
import ./audience
import ./examples { record }
import ./program { Revival }

fn came(all: [Class], play: Play, season: Season) -> Int {
  audience.count(all, [play], season).came.children
}

fn plan_of(revivals: [(Play, Season)]) -> Plan {
  Plan { revivals: revivals.map(((play, season)) => Revival { play, season }) }
}

test "a play has visits on record in just the seasons that it was on stage" {
  for season in calendar.seasons {
    expect Play.all.filter(play => came(record, play, season) > 0) == Plan {}.on_stage(season)
  }
}

test "a forecast keeps the record, and adds at most two trips a season to staged plays" (
  plan: Plan,
) {
  for index, class in forecast(record, plan) {
    expect class.visits.filter(visit => not calendar.is_ahead(visit.season)) == record[index].visits
    expect class.visits.all(visit => plan.stages(visit.play, visit.season))
    expect class.visits.all(visit => class.visits.count(other => other.season == visit.season) <= 2)
  }
}

test "a second season of the same play draws fewer children than a rested one" {
  tired = forecast(record, plan_of([(:devil, 2027), (:devil, 2028)]))
  rested = forecast(record, plan_of([(:devil, 2028)]))
  expect came(tired, :devil, 2028) < came(rested, :devil, 2028)
}

test "a play loses classes to a rival for the same grades, and none to a play for others" {
  alone = came(forecast(record, plan_of([(:fireflies, 2027)])), :fireflies, 2027)
  with_rival = forecast(record, plan_of([(:fireflies, 2027), (:gingerbread, 2027)]))
  with_other = forecast(record, plan_of([(:fireflies, 2027), (:faust, 2027)]))
  expect came(with_rival, :fireflies, 2027) < alone
  expect came(with_other, :fireflies, 2027) == alone
}

// The claims on `forecast` would all hold if it expected nobody.
test "a play that's penciled in draws an audience" (plays: List<Play>) {
  plan = plan_of(calendar.seasons_ahead.flat_map(season => plays.map(play => (play, season))))
  expected = forecast(record, plan)
  for season in calendar.seasons_ahead {
    expect Play.all.all(play => (came(expected, play, season) > 0) == plays.has(play))
  }
}

// The suggestion counts on this, since it settles one season before it looks at the next.
test "what's penciled in for later never changes who is expected sooner" (plan: Plan) {
  until = each(2027, 2029, 2031)
  sooner = forecast(record, Plan { revivals: plan.revivals.filter(it => it.season <= until) })
  for index, class in forecast(record, plan) {
    expect class.visits.filter(visit => visit.season <= until) == sooner[index].visits
  }
}

// One class's plays in each season ahead, worked out from README.md's rules for answers and the
// class's dice.
fn plain_forecast(index: Int, plan: Plan, said: Map<(Play, Season), Reply>) -> List<List<Play>> {
  class = record[index]
  var has_seen = class.visits.map(visit => visit.play)
  var years = List<List<Play>>()
  for season in calendar.seasons_ahead {
    var rng = random.stream(seed, index * 10_000 + season)
    allowed = trips_allowed(class, edit rng)
    var going = Play.all.filter(play => said.get((play, season)) == :booked)
    for play in wish_list(edit rng) {
      is_booked = calendar.seasons_ahead.any(other => said.get((play, other)) == :booked)
      if is_booked or has_seen.has(play) or said.get((play, season)) == :declined { continue }
      if not plan.has(play, season) or not play.suits(season - class.started + 1) { continue }
      if going.size < allowed { going.push(play) }
    }

    has_seen.extend(going)
    years.push(Play.all.filter(play => going.has(play)))
  }

  years
}

test "a class's answers change its visits as a plain forecast does, and no other class's" (
  dice: u32,
  share: u8,
) {
  var rng = random.new(dice)
  squares = calendar.seasons_ahead.flat_map(season => Play.all.map(play => (play, season)))
  plan = plan_of(squares.filter(_ => rng.below(256) >= share))
  var ledger = AnswerLedger()
  var said = Map<Int, Map<(Play, Season), Reply>>()
  for index, class in record {
    if class.started < 2019 or rng.below(4) > 0 { continue }
    for _ in 0..30 {
      (play, season) = squares[rng.below(squares.size)]
      reply = Reply.all[rng.below(2)]
      if ledger.set(class, play, season, reply) {
        said.get_or_insert(index, Map())[(play, season)] = reply
      }
    }
  }

  unanswered = forecast(record, plan)
  expect said.size > 20
  for index, class in forecast(ledger.add_to(record), plan) {
    if said.get(index) is some(its_own) {
      expect calendar.seasons_ahead.map(season => Play.all.filter(p => class.sees_in(p, season)))
        == plain_forecast(index, plan, its_own)
    } else {
      expect class == unanswered[index]
    }
  }
}
