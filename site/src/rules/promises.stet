// The brief's rules, for the very classes that the page shows. These follow the way that
// state.stet takes, from the invented record through the answers and the forecast to the chosen
// district.
import ./answer_ledger { AnswerLedger }
import ./answers { Answer, Replies, has_booking }
import ./audience { is_in_pool }
import ./habits
import ./box_office
import ./calendar { Season }
import ./classes { Class, Visit, id_tells_classes_apart, trips }
import ./focus { in_district }
import ./invitations { Invitation, is_left_out }
import ./moving { Move }
import ./plays { Play }
import ./program { Plan }
import ./town { District }

// The page only ever holds such answers, as `AnswerLedger.read`, `AnswerLedger.set` and
// `moved_answers_are_possible` claim.
spec fn is_possible(ledger: AnswerLedger) -> Bool { ledger.fits(habits.invent_record()) }

spec fn known_with(ledger: AnswerLedger) -> [Class] { ledger.add_to(habits.invent_record()) }

// Every count takes each class of its list once, so with this no class is ever counted twice.
pub proof fn each_class_is_shown_once(ledger: AnswerLedger, plan: Plan, district: District?) {
  require is_possible(ledger)

  spec shown = in_district(habits.forecast(known_with(ledger), plan), district)
  claim shown.all_distinct(class => class.identity())

  known = known_with(ledger)
  town = habits.forecast(known, plan)
  prove town.all_distinct(class => class.identity())
}

// Whatever plan is saved, nobody is shown at a play that isn't on, or on over two trips in a
// season.
pub proof fn visits_are_possible(ledger: AnswerLedger, saved: Plan, district: District?) {
  require is_possible(ledger)

  spec plan = saved.including(box_office.booked_revivals(known_with(ledger)))
  spec shown = in_district(habits.forecast(known_with(ledger), plan), district)
  claim every class in shown {
    every visit in class.visits { plan.stages(visit.play, visit.season) }
  }

  claim every class in shown {
    every season: Season { trips(class, season) <= 2 }
  }
}

// Whatever plan is saved, a class that booked comes, to a play that's on stage, and is fresh for it
// until then. A class that declined stays away.
pub proof fn answers_are_honored(ledger: AnswerLedger, saved: Plan) {
  require is_possible(ledger)

  spec record = habits.invent_record()
  spec plan = saved.including(box_office.booked_revivals(known_with(ledger)))
  spec town = habits.forecast(known_with(ledger), plan)
  claim every i, class in town {
    class.identity() == record[i].identity() and class.answers == ledger.of(record[i]).answers
  }

  claim every class in town {
    every it in class.answers { class.sees_in(it.play, it.season) == (it.reply == :booked) }
  }

  claim every class in town {
    every it in class.answers {
      it.reply == :declined
        or (plan.stages(it.play, it.season) and class.is_fresh(it.play, it.season))
    }
  }
}

// A move books no class at the wrong age, so all that's promised here holds after any moves too.
pub proof fn moved_answers_are_possible(
  ledger: AnswerLedger,
  plan: Plan,
  move: Move,
  moved: (Plan, AnswerLedger),
) {
  require is_possible(ledger) and move.make(plan, ledger, habits.invent_record()) == some(moved)
  claim is_possible(moved.1)

  prove every class in habits.invent_record() { class.could_give(moved.1.of(class)) } by {
    carried_answers_fit(move, class, ledger.of(class), moved.1.of(class))
  }
}

proof fn carried_answers_fit(move: Move, class: Class, was: Replies, now: Replies) {
  require every visit in class.visits { visit.season <= calendar.last_recorded }
  require class.could_give(was) and move.has_carried(was.answers, now.answers)
  require not move.is_stopped_by(class, was.answers)
  claim class.could_give(now)
}

spec fn has_booked_revivals(plan: Plan, ledger: AnswerLedger) -> Bool {
  every class in habits.invent_record() {
    every it in ledger.of(class).answers { it.reply == :declined or plan.has(it.play, it.season) }
  }
}

// So the next proof applies to any plan that the page shows.
pub proof fn plan_has_booked_revivals(ledger: AnswerLedger, saved: Plan, known: List<Class>) {
  require is_possible(ledger) and identical(known, ledger.add_to(habits.invent_record()))
  claim has_booked_revivals(saved.including(box_office.booked_revivals(known)), ledger)
}

// The move back is never refused, and leaves the plan and every booking as they were.
pub proof fn moving_back_restores(
  ledger: AnswerLedger,
  plan: Plan,
  move: Move,
  moved: (Plan, AnswerLedger),
) {
  require is_possible(ledger)

  spec record = habits.invent_record()

  require has_booked_revivals(plan, ledger) and move.make(plan, ledger, record) == some(moved)

  claim way_back(move).make(moved.0, moved.1, record) is some((last_plan, last_ledger))
    and last_plan.matches(plan)
    and every class in record { have_same_bookings(last_ledger.of(class), ledger.of(class)) }

  prove every class in record {
    not has_booking(ledger.of(class).answers, move.play, move.to)
  }

  prove every class in record {
    not way_back(move).is_stopped_by(class, moved.1.of(class).answers)
  } by {
    way_back_is_free(move, class, ledger.of(class), moved.1.of(class))
  }

  if way_back(move).make(moved.0, moved.1, record) is some((_, last)) {
    prove every class in record { have_same_bookings(last.of(class), ledger.of(class)) } by {
      carrying_back_restores(move, ledger.of(class), moved.1.of(class), last.of(class))
    }
  }
}

proof fn carrying_back_restores(move: Move, first: Replies, next: Replies, last: Replies) {
  require move.has_carried(first.answers, next.answers)
  require way_back(move).has_carried(next.answers, last.answers)
  require not has_booking(first.answers, move.play, move.to)
  claim have_same_bookings(last, first)

  prove next.answers.has(Answer { play: move.play, season: move.to, reply: :booked })
    == has_booking(first.answers, move.play, move.from)
}

spec fn way_back(move: Move) -> Move { Move { ..move, from: move.to, to: move.from } }

spec fn have_same_bookings(one: Replies, other: Replies) -> Bool {
  every it: Answer {
    it.reply == :declined or one.answers.has(it) == other.answers.has(it)
  }
}

// The class was the right age in the old season, and the trip that it had booked there is free.
proof fn way_back_is_free(move: Move, class: Class, was: Replies, now: Replies) {
  require class.could_give(was) and move.has_carried(was.answers, now.answers)
  require not has_booking(was.answers, move.play, move.to)
  claim not way_back(move).is_stopped_by(class, now.answers)

  left = now.answers.filter(it => it.reply == :booked and it.season == move.from)
  before = was.answers.filter(it => it.reply == :booked and it.season == move.from)
  if has_booking(was.answers, move.play, move.from) and left.size >= 2 {
    prove left[0].play != left[1].play

    // With the booking that moved, the class would have had three.
    prove before.has(Answer { play: move.play, season: move.from, reply: :booked })
    prove before.size <= 2
  }
}

// No teacher gets two letters, or one for plays that their class has seen or is expected at sooner.
pub proof fn no_invitation_is_wasted(
  ledger: AnswerLedger,
  plan: Plan,
  district: District?,
  plays: [Play],
  season: Season,
) {
  require is_possible(ledger)

  spec shown = in_district(habits.forecast(known_with(ledger), plan), district)
  spec rows = invitations.list(shown, plan, plays, season)
  claim rows.all_distinct(row => row.id)
  claim every class in shown {
    (any row in rows { row.id == class.id() }) == any play in plays { class.is_fresh(play, season) }
  }

  each_class_is_shown_once(ledger, plan, district)
  rows_stand_for_classes(rows, shown, class => any play in plays { class.is_fresh(play, season) })
}

// The list and the classes left out add up to the list with only the record and the bookings.
pub proof fn left_out_classes_add_up(
  ledger: AnswerLedger,
  plan: Plan,
  district: District?,
  plays: [Play],
  season: Season,
) {
  require is_possible(ledger)

  spec shown = in_district(habits.forecast(known_with(ledger), plan), district)
  spec rows = invitations.list(shown, plan, plays, season)
  spec left = invitations.left_out(shown, plays, season)
  spec whole = invitations.list(in_district(known_with(ledger), district), plan, plays, season)
  claim rows.size + left.size == whole.size

  known = known_with(ledger)
  lists_add_up(known, habits.forecast(known, plan), plan, district, plays, season)
}

// No class is left out twice, or left out and invited too.
pub proof fn left_out_classes_count_once(
  ledger: AnswerLedger,
  plan: Plan,
  district: District?,
  plays: [Play],
  season: Season,
) {
  require is_possible(ledger)

  spec shown = in_district(habits.forecast(known_with(ledger), plan), district)
  spec rows = invitations.list(shown, plan, plays, season)
  spec left = invitations.left_out(shown, plays, season)
  claim left.all_distinct(class => class.identity())
  claim every class in left {
    every row in rows { row.id != class.id() }
  }

  each_class_is_shown_once(ledger, plan, district)
  no_invitation_is_wasted(ledger, plan, district, plays, season)
  filter_keeps_distinct(shown, class => is_left_out(class, plays, season))
}

// `class` is the same as `real`, but for any visits that are only expected.
spec fn is_forecast_of(real: Class, class: Class) -> Bool {
  real.identity() == class.identity() and real.children == class.children and every visit: Visit {
    real.visits.has(visit)
      == (class.visits.has(visit)
        and (visit.season <= calendar.last_recorded or class.is_booked(visit.play, visit.season)))
  }
}

// The class is invited or left out, and not both, just if it would be invited with no visit
// expected.
spec fn is_accounted_for(real: Class, class: Class, plays: [Play], season: Season) -> Bool {
  is_on = is_in_pool(class, plays, season)
  is_off = is_left_out(class, plays, season)
  real.school == class.school
    and is_in_pool(real, plays, season) == (is_on or is_off)
    and not (is_on and is_off)
}

proof fn class_is_accounted_for(real: Class, class: Class, plays: [Play], season: Season) {
  require is_forecast_of(real, class)
  claim is_accounted_for(real, class, plays, season)

  prove every play: Play {
    class.for_certain().is_fresh(play, season) == real.is_fresh(play, season)
  }
}

spec fn is_in(class: Class, district: District?) -> Bool {
  district is none or class.school.district == district
}

proof fn parts_add_up(
  real: [Class],
  town: [Class],
  is_whole: fn(Class) -> Bool,
  is_on: fn(Class) -> Bool,
  is_off: fn(Class) -> Bool,
) {
  require real.size == town.size
  require every i, class in town {
    is_whole(real[i]) == (is_on(class) or is_off(class)) and not (is_on(class) and is_off(class))
  }

  claim town.count(is_on) + town.count(is_off) == real.count(is_whole)

  if town.size > 0 { parts_add_up(real[1..], town[1..], is_whole, is_on, is_off) }
}

proof fn list_totals(
  town: [Class],
  plan: Plan,
  district: District?,
  plays: [Play],
  season: Season,
) {
  spec rows = invitations.list(in_district(town, district), plan, plays, season)
  claim rows.size == town.count(c => is_in(c, district) and is_in_pool(c, plays, season))

  shown = in_district(town, district)
  pool = shown.filter(class => any play in plays { class.is_fresh(play, season) })
  prove pool == shown.filter(c => is_in_pool(c, plays, season))
  prove rows.size == pool.size
}

proof fn left_out_totals(town: [Class], district: District?, plays: [Play], season: Season) {
  spec left = invitations.left_out(in_district(town, district), plays, season)
  claim left.size == town.count(c => is_in(c, district) and is_left_out(c, plays, season))
}

proof fn lists_add_up(
  real: [Class],
  town: [Class],
  plan: Plan,
  district: District?,
  plays: [Play],
  season: Season,
) {
  require real.size == town.size and every i, class in town { is_forecast_of(real[i], class) }

  spec rows = invitations.list(in_district(town, district), plan, plays, season)
  spec left = invitations.left_out(in_district(town, district), plays, season)
  spec whole = invitations.list(in_district(real, district), plan, plays, season)
  claim rows.size + left.size == whole.size

  prove every i, class in town { is_accounted_for(real[i], class, plays, season) } by {
    class_is_accounted_for(real[i], class, plays, season)
  }

  list_totals(town, plan, district, plays, season)
  left_out_totals(town, district, plays, season)
  parts_add_up(
    real,
    town,
    c => is_in(c, district) and is_in_pool(c, plays, season),
    c => is_in(c, district) and is_in_pool(c, plays, season),
    c => is_in(c, district) and is_left_out(c, plays, season),
  )
}

proof fn filter_keeps_distinct(classes: [Class], is_kept: fn(Class) -> Bool) {
  require classes.all_distinct(class => class.identity())
  claim classes.filter(is_kept).all_distinct(class => class.identity())
}

proof fn rows_stand_for_classes(rows: [Invitation], classes: [Class], is_kept: fn(Class) -> Bool) {
  spec kept = classes.filter(is_kept)

  require classes.all_distinct(class => class.identity())
  require rows.size == kept.size and every i, row in rows { row.id == kept[i].id() }

  claim rows.all_distinct(row => row.id)
  claim every class in classes {
    (any row in rows { row.id == class.id() }) == is_kept(class)
  }

  filter_keeps_distinct(classes, is_kept)
  prove every one in classes {
    every other in classes {
      (one.id() == other.id()) == (one.identity() == other.identity())
    }
  } by {
    id_tells_classes_apart(one, other)
  }
}
