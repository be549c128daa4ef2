// The steps by which the prover reaches promises.stet's claims. Nothing here is promised to anyone.
part of promises

// Of the town.

proof fn town_has_each_class_once(page: Page) {
  require page.follows_the_way()
  claim page.town_classes.all_distinct(class => class.identity())
}

proof fn town_has_possible_visits(page: Page, penciled: Plan) {
  require page.follows_the_way() and page.has_plan_from(penciled)
  claim every class in page.town_classes {
    every visit in class.visits { page.plan.stages(visit.play, visit.season) }
  }

  claim every class in page.town_classes {
    every season: Season { trips(class, season) <= 2 }
  }

  prove every class in page.known {
    every visit in class.visits { page.plan.stages(visit.play, visit.season) }
  }
}

// Of the list to invite.

proof fn filter_keeps_distinct(classes: [Class], is_kept: fn(Class) -> Bool) {
  require classes.all_distinct(class => class.identity())
  claim classes.filter(is_kept).all_distinct(class => class.identity())
}

proof fn rows_stand_for_classes(rows: [Invitation], classes: [Class], is_kept: fn(Class) -> Bool) {
  spec kept = classes.filter(is_kept)

  require classes.all_distinct(class => class.identity())
  require rows.size == kept.size and every i, row in rows { row.id == kept[i].id() }

  claim rows.all_distinct(row => row.id)
  claim every class in classes {
    (any row in rows { row.id == class.id() }) == is_kept(class)
  }

  filter_keeps_distinct(classes, is_kept)
  prove every one in classes {
    every other in classes {
      (one.id() == other.id()) == (one.identity() == other.identity())
    }
  } by {
    id_tells_classes_apart(one, other)
  }
}

proof fn lists_add_up(
  real: [Class],
  town: [Class],
  plan: Plan,
  district: District?,
  plays: [Play],
  season: Season,
) {
  require real.size == town.size and every i, class in town { is_forecast_of(real[i], class) }

  spec rows = invitations.list(in_district(town, district), plan, plays, season)
  spec left = invitations.left_out(in_district(town, district), plays, season)
  spec whole = invitations.list(in_district(real, district), plan, plays, season)
  claim rows.size + left.size == whole.size

  prove every i, class in town { is_accounted_for(real[i], class, plays, season) } by {
    class_is_accounted_for(real[i], class, plays, season)
  }

  list_totals(town, plan, district, plays, season)
  left_out_totals(town, district, plays, season)
  parts_add_up(
    real,
    town,
    c => is_in(c, district) and is_in_pool(c, plays, season),
    c => is_in(c, district) and is_in_pool(c, plays, season),
    c => is_in(c, district) and is_left_out(c, plays, season),
  )
}

// `class` is the same as `real`, but for any visits that are only expected.
spec fn is_forecast_of(real: Class, class: Class) -> Bool {
  real.identity() == class.identity() and real.children == class.children and every visit: Visit {
    real.visits.has(visit)
      == (class.visits.has(visit)
        and (visit.season <= calendar.last_recorded or class.is_booked(visit.play, visit.season)))
  }
}

// The class is invited or left out, and not both, just if it would be invited with no visit
// expected.
spec fn is_accounted_for(real: Class, class: Class, plays: [Play], season: Season) -> Bool {
  is_on = is_in_pool(class, plays, season)
  is_off = is_left_out(class, plays, season)
  real.school == class.school
    and is_in_pool(real, plays, season) == (is_on or is_off)
    and not (is_on and is_off)
}

proof fn class_is_accounted_for(real: Class, class: Class, plays: [Play], season: Season) {
  require is_forecast_of(real, class)
  claim is_accounted_for(real, class, plays, season)

  prove every play: Play {
    class.for_certain().is_fresh(play, season) == real.is_fresh(play, season)
  }
}

spec fn is_in(class: Class, district: District?) -> Bool {
  district is none or class.school.district == district
}

proof fn parts_add_up(
  real: [Class],
  town: [Class],
  is_whole: fn(Class) -> Bool,
  is_on: fn(Class) -> Bool,
  is_off: fn(Class) -> Bool,
) {
  require real.size == town.size
  require every i, class in town {
    is_whole(real[i]) == (is_on(class) or is_off(class)) and not (is_on(class) and is_off(class))
  }

  claim town.count(is_on) + town.count(is_off) == real.count(is_whole)

  if town.size > 0 { parts_add_up(real[1..], town[1..], is_whole, is_on, is_off) }
}

proof fn list_totals(
  town: [Class],
  plan: Plan,
  district: District?,
  plays: [Play],
  season: Season,
) {
  spec rows = invitations.list(in_district(town, district), plan, plays, season)
  claim rows.size == town.count(c => is_in(c, district) and is_in_pool(c, plays, season))

  shown = in_district(town, district)
  pool = shown.filter(class => any play in plays { class.is_fresh(play, season) })
  prove pool == shown.filter(c => is_in_pool(c, plays, season))
}

proof fn left_out_totals(town: [Class], district: District?, plays: [Play], season: Season) {
  spec left = invitations.left_out(in_district(town, district), plays, season)
  claim left.size == town.count(c => is_in(c, district) and is_left_out(c, plays, season))
}

// Of a move.

proof fn every_class_fits_after(move: Move, was: AnswerLedger, now: AnswerLedger) {
  require is_possible(was) and has_carried_all(move, was, now)
  require every class in record() { not move.is_stopped_by(class, was.of(class).answers) }
  claim is_possible(now)

  prove every class in record() { class.could_give(now.of(class)) } by {
    carried_answers_fit(move, class, was.of(class), now.of(class))
  }
}

spec fn has_carried_all(move: Move, was: AnswerLedger, now: AnswerLedger) -> Bool {
  every class in record() {
    move.has_carried(was.of(class).answers, now.of(class).answers)
  }
}

proof fn carried_answers_fit(move: Move, class: Class, was: Replies, now: Replies) {
  require every visit in class.visits { visit.season <= calendar.last_recorded }
  require class.could_give(was) and move.has_carried(was.answers, now.answers)
  require not move.is_stopped_by(class, was.answers)
  claim class.could_give(now)
}

proof fn every_class_moves_back(
  ledger: AnswerLedger,
  plan: Plan,
  move: Move,
  moved: (Plan, AnswerLedger),
) {
  require is_possible(ledger) and has_booked_revivals(plan, ledger)
  require move.make(plan, ledger, record()) == some(moved)
  claim every class in record() {
    not way_back(move).is_stopped_by(class, moved.1.of(class).answers)
  }

  claim if way_back(move).make(moved.0, moved.1, record()) is some((_, last)) {
    every class in record() { have_same_bookings(last.of(class), ledger.of(class)) }
  }

  prove every class in record() {
    not has_booking(ledger.of(class).answers, move.play, move.to)
  }

  prove every class in record() {
    not way_back(move).is_stopped_by(class, moved.1.of(class).answers)
  } by {
    way_back_is_free(move, class, ledger.of(class), moved.1.of(class))
  }

  if way_back(move).make(moved.0, moved.1, record()) is some((_, last)) {
    prove every class in record() { have_same_bookings(last.of(class), ledger.of(class)) } by {
      carrying_back_restores(move, ledger.of(class), moved.1.of(class), last.of(class))
    }
  }
}

// The class was the right age in the old season, and the trip that it had booked there is free.
proof fn way_back_is_free(move: Move, class: Class, was: Replies, now: Replies) {
  require class.could_give(was) and move.has_carried(was.answers, now.answers)
  require not has_booking(was.answers, move.play, move.to)
  claim not way_back(move).is_stopped_by(class, now.answers)

  left = now.answers.filter(it => it.reply == :booked and it.season == move.from)
  before = was.answers.filter(it => it.reply == :booked and it.season == move.from)
  if has_booking(was.answers, move.play, move.from) and left.size >= 2 {
    prove left[0].play != left[1].play

    // With the booking that moved, the class would have had three.
    prove before.has(Answer { play: move.play, season: move.from, reply: :booked })
    prove before.size <= 2
  }
}

proof fn carrying_back_restores(move: Move, first: Replies, next: Replies, last: Replies) {
  require move.has_carried(first.answers, next.answers)
  require way_back(move).has_carried(next.answers, last.answers)
  require not has_booking(first.answers, move.play, move.to)
  claim have_same_bookings(last, first)

  prove next.answers.has(Answer { play: move.play, season: move.to, reply: :booked })
    == has_booking(first.answers, move.play, move.from)
}
