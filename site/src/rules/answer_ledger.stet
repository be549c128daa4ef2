// Every answer that the director has entered. This is what's saved.
import json { Json }
import ./answers { Answer, Replies, Reply }
import ./calendar { Season }
import ./classes { Class, is_answered }
import ./plays { Play }

// The keys are the classes' ids.
pub data AnswerLedger { by_class: Map<Text, Replies> }
pub AnswerLedger is Json

pub fn AnswerLedger.new() -> AnswerLedger { AnswerLedger { by_class: Map() } }

pub fn AnswerLedger.of(self, class: Class) -> Replies { @by_class.get(class.id()) else Replies() }

pub fn AnswerLedger.reply_of(self, class_id: Str, play: Play, season: Season) -> Reply? {
  answers.reply_to((try @by_class.get(class_id)).answers, play, season)
}

pub fn AnswerLedger.is_empty(self) -> Bool {
  @by_class.all((_, replies) => replies.answers.is_empty())
}

// Whether the two have any answer in common.
pub fn AnswerLedger.overlaps(self, other: AnswerLedger) -> Bool {
  @by_class.any((id, replies) => replies.answers.any(answer => other.has(id, answer)))
}

// Whether the two have the same answers, in any order.
pub fn AnswerLedger.matches(self, other: AnswerLedger) -> Bool {
  @is_within(other) and other.is_within(self)
}

fn AnswerLedger.is_within(self, other: AnswerLedger) -> Bool {
  @by_class.all((id, replies) => replies.answers.all(answer => other.has(id, answer)))
}

fn AnswerLedger.has(self, class_id: Str, answer: Answer) -> Bool {
  @reply_of(class_id, answer.play, answer.season) == answer.reply
}

// Enters the answer of a class as it is on record, or with none takes it back. Returns false if
// it's refused.
pub fn AnswerLedger.set(
  edit self,
  class: Class,
  play: Play,
  season: Season,
  reply: Reply?,
) -> Bool {
  spec was = (old self).of(class).answers
  claim result == match reply {
    none => true
    some(given) => season > calendar.last_recorded
      and class.is_fresh(play, season)
      and (given == :declined or not answers.is_in_the_way(was, play, season))
  }

  claim if result {
    answers.reply_to(@of(class).answers, play, season) == reply
  } else {
    identical(self, old self)
  }

  // No other answer changes, whether it's this class's or another's.
  claim every it: Answer {
    it.is_about(play, season) or @of(class).answers.has(it) == was.has(it)
  }

  claim every id: Text {
    id == class.id() or @by_class.get(id) == (old @by_class).get(id)
  }

  // What's entered can be read again.
  claim if class.could_give((old self).of(class)) { class.could_give(@of(class)) }

  var replies = @of(class)
  if reply is some(given) {
    if not calendar.is_ahead(season) or not class.is_fresh(play, season) { return false }
    if not replies.give(Answer { play, season, reply: given }) { return false }
  } else {
    replies.take_back(play, season)
  }

  @by_class[class.id()] = replies
  true
}

// Each class could have given its answers.
pub spec fn AnswerLedger.fits(self, record: [Class]) -> Bool {
  every class in record { class.could_give(@of(class)) }
}

// The classes on record, each with its answers and the visits that it has booked.
pub fn AnswerLedger.add_to(self, record: [Class]) -> List<Class> {
  claim result.size == record.size
  claim every i, class in result { is_answered(record[i], @of(record[i]), class) }

  record.map(class => class.with_answers(@of(class)))
}

// Reads what was saved. An answer that no class could have given makes it all unreadable, since the
// page could neither count that answer nor let it be taken back.
pub fn AnswerLedger.read(text: Str, record: [Class]) -> AnswerLedger? {
  claim if result is some(found) { found.fits(record) }

  ledger = try json.try_decode<AnswerLedger>(text)
  if record.count(class => ledger.by_class.has(class.id())) != ledger.by_class.size { return none }
  if record.all(class => class.could_give(ledger.of(class))) { ledger } else { none }
}
