// A school class, which carries what it has seen from one grade to the next.
import ./answers { Answer, Replies, Reply }
import ./calendar { Grade, Season }
import ./plays { Play }
import ./town { School }

// A visit is on record if its season is past. In a season ahead, it's booked if the teacher has
// answered so, and otherwise it's only expected.
pub data Visit { play: Play, season: Season }

// A class has no grade of its own. That's worked out from the year in which it `started` school,
// so there's no end-of-year step at which its visits could be lost or left to the class below.
pub type Class {
  pub readonly school: School,
  pub readonly letter: Char,
  pub readonly started: u16,
  pub readonly children: u8,
  pub readonly visits: List<Visit>,
  pub readonly answers: List<Answer>,
}
  // No class is ever brought to the same play twice.
  claim every later in 0..@visits.size {
    every earlier in 0..later { @visits[earlier].play != @visits[later].play }
  }
  // No class is ever brought to a play that it's too young or too old for.
  claim every visit in @visits {
    visit.play.youngest <= visit.season - @started + 1 <= visit.play.oldest
  }
  // A class always comes when it has booked, and never when it has declined.
  claim every answer in @answers {
    @visits.has(Visit { play: answer.play, season: answer.season }) == (answer.reply == :booked)
  }

pub fn Class.new(school: School, letter: Char, started: u16, children: u8) -> Class {
  Class { school, letter, started, children, visits: [], answers: [] }
}

// What tells a class from every other, all through its time at school.
pub spec fn Class.identity(self) -> (Int, School, Char) { (Int(@started), @school, @letter) }

// Following a class and the rows of the list to invite go by this, and links have it in them.
pub fn Class.id(self) -> Text { "{@started}-{@school.name}-{@letter}" }

// This is none before the class starts school, and after it leaves.
pub fn Class.grade_in(self, season: Season) -> Grade? {
  claim (result is not none) == (@started <= season < Int(@started) + calendar.top_grade)
  claim if result is some(grade) { grade == season - @started + 1 }

  Grade.of(season - @started + 1)
}

// What the class is called in one of its nine years, such as "4.A". That year needn't be a Season,
// since a class may start school before the first, or leave after the last.
pub fn Class.name_in(self, year: Int) -> Text {
  require @started <= year < Int(@started) + calendar.top_grade

  "{year - @started + 1}.{@letter}"
}

pub fn Class.is_right_age(self, play: Play, season: Season) -> Bool {
  claim result == (play.youngest <= season - @started + 1 <= play.oldest)

  @grade_in(season) is some(grade) and play.suits(grade)
}

fn Class.saw_before(self, play: Play, season: Season) -> Bool {
  @visits.any(visit => visit.play == play and visit.season < season)
}

pub fn Class.sees_in(self, play: Play, season: Season) -> Bool {
  claim result == @visits.has(Visit { play, season })

  @visits.any(visit => visit.play == play and visit.season == season)
}

// Whether the class is a fresh audience for the play on the day that the season opens.
pub fn Class.is_fresh(self, play: Play, season: Season) -> Bool {
  spec is_of_age = play.youngest <= season - @started + 1 <= play.oldest
  spec is_new_to_it = every visit in @visits { visit.play != play or visit.season >= season }
  claim result == (is_of_age and is_new_to_it)

  @is_right_age(play, season) and not @saw_before(play, season)
}

// With no answer, this is none.
pub fn Class.reply_to(self, play: Play, season: Season) -> Reply? {
  answers.reply_to(@answers, play, season)
}

pub fn Class.is_booked(self, play: Play, season: Season) -> Bool {
  claim result == answers.has_booking(@answers, play, season)

  @reply_to(play, season) == :booked
}

// The season after this one in which the class is booked for the play, if there is one.
pub fn Class.later_booking(self, play: Play, season: Season) -> Season? {
  claim if result is some(later) { later > season and @is_booked(play, later) }
  claim every later: Season {
    if later > season and @is_booked(play, later) { result == later }
  }

  @answers.first_where(it => it.play == play and it.reply == :booked and it.season > season)?.season
}

// Adds a visit that's on record if its season is past, and otherwise only expected. Returns false
// if its teacher would refuse, or already has.
pub fn Class.add_unbooked_visit(edit self, play: Play, season: Season) -> Bool {
  spec is_new_to_it = every visit in old @visits { visit.play != play }
  spec has_declined = any answer in old @answers {
    answer.play == play and answer.season == season and answer.reply == :declined
  }

  claim result == (@is_right_age(play, season) and is_new_to_it and not has_declined)
  claim @visits == if result { old @visits + [Visit { play, season }] } else { old @visits }
  claim @school == old @school and @letter == old @letter
  claim @started == old @started and @children == old @children and @answers == old @answers

  if not @is_right_age(play, season) or @visits.any(visit => visit.play == play) { return false }
  if @reply_to(play, season) == :declined { return false }
  @visits.push(Visit { play, season })
  true
}

// A class is only invited to what it's fresh for.
pub fn Class.could_give(self, replies: Replies) -> Bool {
  replies.answers.all(answer => @is_fresh(answer.play, answer.season))
}

pub spec fn trips(class: Class, season: Season) -> Int {
  class.visits.count(visit => visit.season == season)
}

// `known` is the class on record, with these answers, and no more visits than it has booked.
pub spec fn is_answered(on_record: Class, replies: Replies, known: Class) -> Bool {
  known.identity() == on_record.identity()
    and known.children == on_record.children
    and known.answers == replies.answers
    and (every visit: Visit {
      known.visits.has(visit)
        == (on_record.visits.has(visit) or known.is_booked(visit.play, visit.season))
    })
    and every season: Season { trips(known, season) <= max(2, trips(on_record, season)) }
}

// A class on record, with its teacher's answers and a visit for each booking.
pub fn Class.with_answers(self, replies: Replies) -> Class {
  require @could_give(replies) and @visits.all(visit => not calendar.is_ahead(visit.season))
  claim is_answered(self, replies, result)

  booked = replies.answers.filter(answer => answer.reply == :booked)
  Class {
    ..self,
    visits: @visits + booked.map(answer => Visit { play: answer.play, season: answer.season }),
    answers: replies.answers,
  }
}

// The class as it is on the day that the season opens, with none of the visits still to come.
pub fn Class.as_of(self, season: Season) -> Class {
  claim result.identity() == @identity() and result.children == @children
  claim every visit: Visit {
    result.visits.has(visit) == (@visits.has(visit) and visit.season < season)
  }

  Class {
    ..self,
    visits: @visits.filter(visit => visit.season < season),
    answers: @answers.filter(answer => answer.season < season),
  }
}

// The class with just the visits that are on record or booked.
pub fn Class.for_certain(self) -> Class {
  claim result.identity() == @identity() and result.children == @children
  claim every visit: Visit {
    result.visits.has(visit)
      == (@visits.has(visit)
        and (visit.season <= calendar.last_recorded or @is_booked(visit.play, visit.season)))
  }

  Class { ..self, visits: @visits.filter(visit => not @is_only_expected(visit)) }
}

pub fn Class.is_only_expected(self, visit: Visit) -> Bool {
  calendar.is_ahead(visit.season) and not @is_booked(visit.play, visit.season)
}

// However many grades a class moves up, a play that it has seen is never fresh to it again.
pub proof fn history_is_kept(class: Class, play: Play, seen: Season, later: Season) {
  require class.sees_in(play, seen) and later > seen
  claim not class.is_fresh(play, later)
}

// Every class in the audience was a fresh one when the season opened.
pub proof fn only_fresh_classes_come(class: Class, play: Play, season: Season) {
  require class.sees_in(play, season)
  claim class.is_fresh(play, season)
}

// Two classes never share an id, and a class keeps its id whatever it goes to see.
pub proof fn id_tells_classes_apart(one: Class, other: Class) {
  claim (one.id() == other.id()) == (one.identity() == other.identity())
}
