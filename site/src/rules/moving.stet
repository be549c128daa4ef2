// Moves a revival to another season, with all of its bookings or not at all.
import ./answer_book { AnswerBook }
import ./answers { Answer, reply_to }
import ./calendar { Season }
import ./classes { Class }
import ./plays { Play }
import ./program { Plan }

pub data Move { play: Play, from: Season, to: Season }
  where from > calendar.last_recorded and to > calendar.last_recorded

// The moves that the director is offered, with the earlier season first.
pub fn offered(play: Play, from: Season) -> List<Move> {
  if not calendar.is_ahead(from) { return [] }
  calendar.seasons_ahead.filter(to => (to - from).abs() == 1).map(to => Move { play, from, to })
}

// Why a class's booking can't go along.
pub type Hindrance = wrong_age | two_bookings(Play, Play)

// This is none if the class has no booking to move, or if that can go along.
pub fn Move.hindrance(self, class: Class, answers: [Answer]) -> Hindrance? {
  if reply_to(answers, @play, @from) != :booked { return none }
  if not class.is_right_age(@play, @to) { return :wrong_age }
  [one, other, ..] = answers.filter(answer => answer.is_booking_in(@to)) else return none
  :two_bookings(one.play, other.play)
}

// The classes whose bookings are in the move's way.
pub fn Move.hindered(self, classes: [Class]) -> List<(Class, Hindrance)> {
  classes.filter_map(class => @hindrance(class, class.answers).map(why => (class, why)))
}

// `record` has the classes as they are on record. Returns false if the move is refused.
pub fn Move.make(self, edit plan: Plan, edit book: AnswerBook, record: [Class]) -> Bool {
  if not plan.has(@play, @from) or plan.has(@play, @to) { return false }
  if record.any(class => @hindrance(class, book.of(class).answers) is not none) { return false }

  for class in record {
    var replies = book.of(class)
    if reply_to(replies.answers, @play, @from) != :booked { continue }
    replies.take_back(@play, @from)
    if not replies.give(Answer { play: @play, season: @to, reply: :booked }) {
      panic("nothing is in the way of this booking")
    }

    book.by_class[class.id()] = replies
  }

  plan.set(@play, @from, false)
  plan.set(@play, @to, true)
  true
}
