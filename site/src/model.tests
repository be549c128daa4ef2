// A slow, plain account of the audience, for the page tests to check the screen against. It takes
// only the raw visits from the rules and the answers as they were entered, and walks each class up
// the school with a list of what it has seen.
import random
import ./rules/answer_ledger { AnswerLedger }
import ./rules/answers { Reply }
import ./rules/habits
import ./rules/plays { Play }
import ./rules/program { Plan, Revival }
import ./rules/town { District }

// One class in one season.
pub data Pupils {
  season: Int,
  grade: Int,
  letter: Char,
  school: Text,
  district: District,
  children: Int,
  has_seen: List<Play>,
  sees_now: List<Play>,
  last_came: Int?,
  on_offer: List<Play>,
  booked: List<Play>,
  declined: List<Play>,
  booked_later: List<Revival>,
  had_last_booked: Bool,
  has_surely_seen: List<Play>,
}

pub fn roll(plan: Plan, ledger: AnswerLedger = AnswerLedger()) -> List<Pupils> {
  var found = List<Pupils>()
  for class in habits.forecast(ledger.add_to(habits.invent_record()), plan) {
    var has_seen = List<Play>(), has_surely_seen = List<Play>(), had_last_booked = false
    var last_came: Int? = none
    for grade in 1..=9 {
      season = Int(class.started) + grade - 1
      sees_now = class.visits.filter(visit => visit.season == season).map(visit => visit.play)
      said = ledger.of(class).answers.filter(answer => answer.season == season)
      booked = said.filter(answer => answer.reply == :booked).map(answer => answer.play)
      found.push(Pupils {
        season,
        grade,
        letter: class.letter,
        school: class.school.title,
        district: class.school.district,
        children: class.children,
        has_seen,
        sees_now,
        last_came,
        on_offer: plan.revivals.filter(it => it.season == season).map(it => it.play),
        booked,
        declined: said.map(answer => answer.play).filter(play => not booked.has(play)),
        booked_later: ledger.of(class).answers
          .filter(answer => answer.reply == :booked and answer.season > season)
          .map(answer => Revival { play: answer.play, season: answer.season }),
        had_last_booked,
        has_surely_seen,
      })

      has_seen.extend(sees_now)
      has_surely_seen.extend(if season <= 2026 { sees_now } else { booked })
      if not sees_now.is_empty() {
        (last_came, had_last_booked) = (season, not booked.is_empty())
      }
    }
  }

  found
}

// A plan with rivals in one season, a play that stays on for a second, and one that comes back.
pub const sample_plan = Plan {
  revivals: [
    Revival { play: :devil, season: 2027 },
    Revival { play: :otesanek, season: 2027 },
    Revival { play: :golem, season: 2027 },
    Revival { play: :devil, season: 2028 },
    Revival { play: :fireflies, season: 2028 },
    Revival { play: :golem, season: 2030 },
  ],
}

// About half of the classes answer each of the sample plan's invitations.
pub const sample_answers = invent_answers()

fn invent_answers() -> AnswerLedger {
  var ledger = AnswerLedger()
  var rng = random.new(7)
  for class in habits.invent_record() {
    for revival in sample_plan.revivals {
      _ = ledger.set(class, revival.play, revival.season, Reply.all.get(rng.below(4)))
    }
  }

  ledger
}

const recorded = roll(Plan {})
const planned = roll(sample_plan)
const answered = roll(sample_plan, ledger: sample_answers)

// The classes of a season, if nothing is penciled in.
pub fn at_school(season: Int, district: District? = none) -> List<Pupils> {
  recorded.filter(p => p.is_in(season, district))
}

// The classes of a season, if the sample plan goes ahead.
pub fn as_planned(season: Int, district: District? = none) -> List<Pupils> {
  planned.filter(p => p.is_in(season, district))
}

// The same, with the sample answers too.
pub fn as_answered(season: Int, district: District? = none) -> List<Pupils> {
  answered.filter(p => p.is_in(season, district))
}

fn Pupils.is_in(self, season: Int, district: District?) -> Bool {
  @season == season and (district is none or district == @district)
}

pub fn Pupils.is_of_age(self, plays: [Play]) -> Bool {
  plays.any(play => @grade >= play.youngest and @grade <= play.oldest)
}

pub fn Pupils.is_fresh(self, plays: [Play]) -> Bool {
  plays.any(play => @is_of_age([play]) and not @has_seen.has(play))
}

// Whether it would be fresh, but for any visits that are merely expected.
pub fn Pupils.may_be_fresh(self, plays: [Play]) -> Bool {
  plays.any(play => @is_of_age([play]) and not @has_surely_seen.has(play))
}

pub fn Pupils.comes(self, plays: [Play]) -> Bool { plays.any(play => @sees_now.has(play)) }

pub fn children(all: [Pupils], is_counted: fn(Pupils) -> Bool) -> Int {
  all.filter(p => is_counted(p)).sum(p => p.children)
}

pub fn percent_fresh(all: [Pupils], plays: [Play]) -> Int {
  100 * children(all, p => p.is_fresh(plays)) / children(all, p => p.is_of_age(plays))
}
