// Moves a revival to another season, with all of its bookings or not at all.
import ./answer_ledger { AnswerLedger }
import ./answers { Answer, Replies, has_booking, two_bookings_in }
import ./calendar { Season }
import ./classes { Class }
import ./plays { Play }
import ./program { Plan, Revival }

pub data Move { play: Play, from: Season, to: Season }
  where from > calendar.last_recorded and to > calendar.last_recorded

// The moves that the director is offered, with the earlier season first.
pub fn offered(play: Play, from: Season) -> List<Move> {
  claim every move: Move {
    result.has(move)
      == (move.play == play and move.from == from and (move.to == from - 1 or move.to == from + 1))
  }

  if not calendar.is_ahead(from) { return [] }
  calendar.seasons_ahead.filter(to => (to - from).abs() == 1).map(to => Move { play, from, to })
}

fn Move.takes_booking(self, answers: [Answer]) -> Bool {
  answers.has(Answer { play: @play, season: @from, reply: :booked })
}

// Why a class's booking can't go along.
pub type Hindrance = wrong_age | two_bookings(Play, Play)

// The class is booked, and in the new season it's the wrong age or has no trip left.
pub spec fn Move.is_stopped_by(self, class: Class, answers: [Answer]) -> Bool {
  is_of_age = @play.youngest <= @to - class.started + 1 <= @play.oldest
  has_booking(answers, @play, @from)
    and (not is_of_age or answers.count(it => it.reply == :booked and it.season == @to) >= 2)
}

// This is none if the class has no booking to move, or if that can go along.
pub fn Move.hindrance(self, class: Class, answers: [Answer]) -> Hindrance? {
  claim (result is not none) == @is_stopped_by(class, answers)
  claim if result is some(:wrong_age) { not class.is_right_age(@play, @to) }
  claim if result is some(:two_bookings(one, other)) {
    has_booking(answers, one, @to) and has_booking(answers, other, @to)
  }

  if not @takes_booking(answers) { return none }
  if not class.is_right_age(@play, @to) { return :wrong_age }
  (one, other) = try two_bookings_in(answers, @to)
  :two_bookings(one, other)
}

// The classes whose bookings are in the move's way.
pub fn Move.hindered(self, classes: [Class]) -> List<(Class, Hindrance)> {
  classes.filter_map(class => @hindrance(class, class.answers).map(why => (class, why)))
}

// A booking has left the old season, and is the only answer in the new one. Nothing else differs.
pub spec fn Move.has_carried(self, was: [Answer], now: [Answer]) -> Bool {
  every it: Answer {
    now.has(it)
      == if has_booking(was, @play, @from)
          and it.play == @play
          and (it.season == @from or it.season == @to) {
            it.season == @to and it.reply == :booked
          } else {
            was.has(it)
          }
  }
}

// The booking that's taken back was the class's only one for the play, so the new one is taken.
fn Move.carry(self, edit replies: Replies) {
  proved require has_booking(replies.answers, @play, @from)
  proved require replies.answers.count(it => it.reply == :booked and it.season == @to) < 2
  claim @has_carried(old replies.answers, replies.answers)

  spec was = replies.answers
  prove every it in was {
    it.play != @play or it.reply == :declined or it.season == @from
  }

  replies.take_back(@play, @from)
  prove replies.answers.count(it => it.reply == :booked and it.play != @play and it.season == @to)
    <= was.count(it => it.reply == :booked and it.season == @to)
  is_taken = replies.give(Answer { play: @play, season: @to, reply: :booked })
  prove is_taken
}

// The plan and the answers after the move, or none if it's refused. `record` has the classes as
// they are on record.
pub fn Move.make(self, plan: Plan, ledger: AnswerLedger, record: [Class]) -> (Plan, AnswerLedger)? {
  spec is_stopped = any class in record { @is_stopped_by(class, ledger.of(class).answers) }
  claim (result is none) == (not plan.has(@play, @from) or plan.has(@play, @to) or is_stopped)
  claim if result is some((next_plan, next_ledger)) {
    next_plan.has(@play, @to) and not next_plan.has(@play, @from) and every class in record {
      @has_carried(ledger.of(class).answers, next_ledger.of(class).answers)
    }
  }

  // No other revival changes, and no answer about another play.
  claim if result is some((next_plan, _)) {
    every it: Revival {
      (it.play == @play and (it.season == @from or it.season == @to))
        or next_plan.revivals.has(it) == plan.revivals.has(it)
    }
  }

  claim if result is some((_, next_ledger)) {
    every class in record {
      every it: Answer {
        it.play == @play
          or next_ledger.of(class).answers.has(it) == ledger.of(class).answers.has(it)
      }
    }
  }

  if not plan.has(@play, @from) or plan.has(@play, @to) { return none }
  if record.any(class => @hindrance(class, ledger.of(class).answers) is not none) { return none }

  var moved_plan = plan, moved_ledger = ledger
  moved_plan.set(@play, @from, false)
  moved_plan.set(@play, @to, true)
  for at, class in record {
    invariant every c in record[..at] {
      @has_carried(ledger.of(c).answers, moved_ledger.of(c).answers)
    }

    invariant every c in record {
      @takes_booking(ledger.of(c).answers) or moved_ledger.of(c) == ledger.of(c)
    }

    var replies = ledger.of(class)
    if not @takes_booking(replies.answers) { continue }
    @carry(edit replies)
    moved_ledger.by_class[class.id()] = replies
  }

  (moved_plan, moved_ledger)
}
