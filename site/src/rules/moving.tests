import json
import random
import ./answers { Reply }
import ./examples { on_record, record }
import ./program { Revival }

// A class's id, and one of its answers.
data Said { id: Text, play: Play, season: Season, reply: Reply }

fn all_said(ledger: AnswerLedger) -> List<Said> {
  record.flat_map(class => ledger.of(class).answers
    .map(it => Said { id: class.id(), play: it.play, season: it.season, reply: it.reply }))
}

// Each booked play is penciled in. The classes are the A's of ZŠ Družstevní, by their first year.
fn entered(said: [(Int, Play, Season, Reply)]) -> (Plan, AnswerLedger) {
  var plan = Plan {}, ledger = AnswerLedger()
  for (started, play, season, reply) in said {
    if reply == :booked { plan.set(play, season, true) }
    expect ledger.set(on_record("{started}-druzstevni-A"), play, season, reply)
  }

  (plan, ledger)
}

fn after(move: Move, before: (Plan, AnswerLedger)) -> (Plan, AnswerLedger)? {
  move.make(before.0, before.1, record)
}

test "a booking goes along and replaces its class's decline, and other declines stay" {
  before = entered([
    (2024, :devil, 2028, :declined),
    (2024, :devil, 2027, :booked),
    (2025, :devil, 2027, :declined),
    (2026, :devil, 2028, :declined),
  ])

  expect after(Move { play: :devil, from: 2027, to: 2028 }, before) == entered([
    (2024, :devil, 2028, :booked),
    (2025, :devil, 2027, :declined),
    (2026, :devil, 2028, :declined),
  ])
}

test "one class that would be too old, too young or not yet at school stops the whole move" {
  (started, play, to) =
    each<(Int, Play, Season)>((2024, :devil, 2030), (2028, :devil, 2028), (2029, :fireflies, 2028))
  move = Move { play, from: 2029, to }
  expect after(move, entered([(2027, play, 2029, :booked), (started, play, 2029, :booked)])) is none
  expect after(move, entered([(2027, play, 2029, :booked), (started, play, 2029, :declined)]))
    is not none
}

test "a booking can be a class's second in the new season, but not its third" {
  reply = each(Reply.all)
  before = entered([
    (2024, :devil, 2027, :booked),
    (2024, :golem, 2028, :booked),
    (2024, :otesanek, 2028, reply),
  ])
  expect (after(Move { play: :devil, from: 2027, to: 2028 }, before) is none) == (reply == :booked)
}

// A move as README.md tells it: carry every booking over, and then see whether a rule is broken.
fn plainly_moved(move: Move, said: [Said]) -> List<Said>? {
  going = said.filter(it => it.play == move.play and it.season == move.from and it.reply == :booked)
  var moved = said.list()
  for one in going {
    moved.retain(it => it != one and it != Said { ..one, season: move.to, reply: :declined })
    moved.push(Said { ..one, season: move.to })
    grade = move.to - Int(on_record(one.id).started) + 1
    trips = moved.count(it => it.id == one.id and it.season == move.to and it.reply == :booked)
    if grade < move.play.youngest or grade > move.play.oldest or trips > 2 { return none }
  }

  moved
}

fn all_booked(ledger: AnswerLedger) -> Set<Said> {
  Set.of(all_said(ledger).filter(it => it.reply == :booked))
}

const contested: List<Play> = [:devil, :otesanek, :sharpsight, :golem]

// A few classes answer often, so that their bookings get in each other's way.
fn invent_entries(seed: Int) -> (Plan, AnswerLedger) {
  var rng = random.new(seed), plan = Plan {}, ledger = AnswerLedger()
  for _ in 0..16 {
    (play, season) = (contested[rng.below(4)], calendar.seasons_ahead[rng.below(4)])
    (class, reply) = (on_record("{2025 + rng.below(2)}-lesni-A"), Reply.all[rng.below(2)])
    if ledger.set(class, play, season, reply) and reply == :booked { plan.set(play, season, true) }
  }

  (plan, ledger)
}

test "every move matches a plain model, can be read once it's saved, and can be moved back" {
  var made = 0, hindered = 0
  for seed in 0..80 {
    (plan, ledger) = invent_entries(seed)
    for play in contested {
      for (from, to) in [
        (2027, 2028), (2028, 2027), (2028, 2029), (2029, 2028), (2029, 2030), (2030, 2029),
      ] {
        move = Move { play, from, to }
        is_free = plan.has(play, from) and not plan.has(play, to)
        wanted = if is_free { plainly_moved(move, all_said(ledger)) } else { none }
        found = after(move, (plan, ledger))
        expect found.map(it => Set.of(all_said(it.1))) == wanted.map(it => Set.of(it))
        if is_free and found is none { hindered += 1 }
        moved = found else continue
        expect Set.of(moved.0.revivals)
          == Set.of(plan.revivals.map(it => if it == Revival { play, season: from } {
            Revival { play, season: to }
          } else {
            it
          }))

        expect AnswerLedger.read(json.encode(moved.1), record) == moved.1
        back = after(Move { play, from: to, to: from }, moved) else panic("it can be moved back")
        expect back.0.matches(plan) and all_booked(back.1) == all_booked(ledger)
        made += 1
      }
    }
  }

  expect made > 40 and hindered > 40
}
