// What one class's teacher has answered, and which bookings can't go together.
import fields
import json { Json }
import ./calendar { Season }
import ./plays { Play }

pub type Reply = booked | declined
Reply is Json
pub Reply is fields.Fields

pub data Answer { play: Play, season: Season, reply: Reply } where season > calendar.last_recorded
Answer is Json

pub fn Answer.is_about(self, play: Play, season: Season) -> Bool {
  @play == play and @season == season
}

pub fn Answer.is_booking_in(self, season: Season) -> Bool {
  @reply == :booked and @season == season
}

// With no answer, this is none.
pub fn reply_to(answers: [Answer], play: Play, season: Season) -> Reply? {
  claim (result is none) == not answers.any(it => it.play == play and it.season == season)
  claim if result is some(reply) {
    any it in answers {
      it.play == play and it.season == season and it.reply == reply
    }
  }

  answers.first_where(answer => answer.is_about(play, season))?.reply
}

// The plays of a class's two bookings in the season, if it has that many and so no trip left.
pub fn two_bookings_in(answers: [Answer], season: Season) -> (Play, Play)? {
  [one, other, ..] = answers.filter(answer => answer.is_booking_in(season)) else return none
  (one.play, other.play)
}

pub type Obstacle = booked_in(Season) | two_bookings(Play, Play)

pub spec fn has_booking(answers: [Answer], play: Play, season: Season) -> Bool {
  any it in answers {
    it.play == play and it.season == season and it.reply == :booked
  }
}

// The class is booked for the play in another season, or for two other plays in this one.
pub spec fn is_in_the_way(answers: [Answer], play: Play, season: Season) -> Bool {
  answers.any(it => it.reply == :booked and it.play == play and it.season != season)
    or answers.count(it => it.reply == :booked and it.play != play and it.season == season) >= 2
}

// What's in the way of booking the class for the play, if anything is.
pub fn obstacle(answers: [Answer], play: Play, season: Season) -> Obstacle? {
  claim (result is not none) == is_in_the_way(answers, play, season)
  claim if result is some(:booked_in(other)) {
    other != season and has_booking(answers, play, other)
  }

  claim if result is some(:two_bookings(one, other)) {
    one != play
      and other != play
      and has_booking(answers, one, season)
      and has_booking(answers, other, season)
  }

  others = answers.filter(answer => not answer.is_about(play, season))
  if others.first_where(answer => answer.reply == :booked and answer.play == play) is some(found) {
    return :booked_in(found.season)
  }

  (one, other) = try two_bookings_in(others, season)
  :two_bookings(one, other)
}

// One class's answers. Saved ones that break these claims can't be read.
pub type Replies { pub readonly answers: List<Answer> }
  // There's one answer to each invitation, and no play is booked twice.
  // allow(slow-guard): a class can have only an answer for each of twelve plays in six seasons.
  claim every later in 0..@answers.size {
    every earlier in 0..later { can_both_stand(@answers[earlier], @answers[later]) }
  }
  // No season has more than two bookings.
  claim every season in calendar.next_season..=calendar.last_season {
    @answers.count(it => it.reply == :booked and it.season == season) <= 2
  }

pub Replies is Json

fn can_both_stand(one: Answer, other: Answer) -> Bool {
  one.play != other.play
    or (one.season != other.season and (one.reply == :declined or other.reply == :declined))
}

pub fn Replies.new() -> Replies { Replies { answers: [] } }

// Puts this answer in place of any other to the same invitation. Returns false if it's refused.
pub fn Replies.give(edit self, answer: Answer) -> Bool {
  spec was = old @answers
  claim result == (answer.reply == :declined or not is_in_the_way(was, answer.play, answer.season))
  claim if not result { identical(self, old self) }
  claim if result {
    every it: Answer {
      @answers.has(it)
        == if it.is_about(answer.play, answer.season) { it == answer } else { was.has(it) }
    }
  }

  if answer.reply == :booked and obstacle(@answers, answer.play, answer.season) is not none {
    return false
  }

  @take_back(answer.play, answer.season)
  @answers.push(answer)
  true
}

pub fn Replies.take_back(edit self, play: Play, season: Season) {
  claim every it: Answer {
    @answers.has(it) == ((old @answers).has(it) and not (it.play == play and it.season == season))
  }

  @answers.retain(answer => not answer.is_about(play, season))
}
