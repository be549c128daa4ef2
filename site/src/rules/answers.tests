fn booking(play: Play, season: Season) -> Answer { Answer { play, season, reply: :booked } }

fn decline(play: Play, season: Season) -> Answer { Answer { play, season, reply: :declined } }

fn replies_of(answers: [Answer]) -> Replies {
  var replies = Replies()
  for answer in answers { expect replies.give(answer) }

  replies
}

test "a new answer takes the place of the old one, and can be taken back" {
  var replies = replies_of([booking(:devil, 2027), decline(:golem, 2027), decline(:devil, 2027)])
  expect replies.answers == [decline(:golem, 2027), decline(:devil, 2027)]
  replies.take_back(:golem, 2027)
  expect reply_to(replies.answers, :golem, 2027) is none
  expect reply_to(replies.answers, :devil, 2027) == :declined
}

test "a play that's booked in another season, sooner or later, is refused and a decline stays" {
  season = each(2027, 2029)
  var replies = replies_of([booking(:devil, 2028), decline(:devil, season)])
  expect obstacle(replies.answers, :devil, season) == :booked_in(2028)
  expect not replies.give(booking(:devil, season))
  expect replies.answers == [booking(:devil, 2028), decline(:devil, season)]
}

test "only a third booking in the same season is refused" {
  var replies = replies_of([decline(:goblin, 2027), booking(:devil, 2027), booking(:golem, 2027)])
  expect obstacle(replies.answers, :otesanek, 2027) == :two_bookings(:devil, :golem)
  expect not replies.give(booking(:otesanek, 2027))
  for answer in [booking(:golem, 2027), decline(:otesanek, 2027), booking(:otesanek, 2028)] {
    expect replies.give(answer)
  }
}

test "saved answers that can't go together can't be read" {
  (answers, is_read) = each<(List<Answer>, Bool)>(
    ([booking(:devil, 2027), booking(:golem, 2027), decline(:devil, 2028)], true),
    ([booking(:devil, 2027), decline(:devil, 2027)], false),
    ([booking(:devil, 2027), booking(:devil, 2028)], false),
    ([booking(:devil, 2027), booking(:golem, 2027), booking(:otesanek, 2027)], false),
  )

  expect (json.try_decode<Replies>(json.fill(`{"answers": ?}`, answers)) is not none) == is_read
}
