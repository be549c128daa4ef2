import ./answer_ledger { AnswerLedger }
import ./examples { record }

// The record, with one class booked for the play in each of the seasons.
fn with_bookings(play: Play, seasons: [Season]) -> List<Class> {
  var ledger = AnswerLedger()
  for season in seasons {
    class = record.first_where(it => it.grade_in(season) == play.youngest)
      else panic("every grade has a class")
    expect ledger.set(class, play, season, :booked)
  }

  ledger.add_to(record)
}

fn runs(plan: Plan, play: Play) -> List<Season> {
  calendar.seasons_ahead.filter(season => plan.has(play, season))
}

test "whatever is booked and when, that's the play's first run, and next season is still full" {
  (play, season) = (each(Play.all), each(calendar.seasons_ahead))
  plan = suggest(with_bookings(play, [season]))
  expect runs(plan, play).first() == season and plan.on_stage(2027).size == plays_a_season
}

test "a play isn't suggested between two of its booked seasons" {
  play = each(Play.all)
  expect runs(suggest(with_bookings(play, [2027, 2032])), play) == [2027, 2032]
}
