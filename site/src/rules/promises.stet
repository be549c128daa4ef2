// What's promised of the very classes that the page shows: of the town and its answers, of the list
// to invite, and of a move. Each promise is its `claim` lines, given its `require` lines. The calls
// below those are for the prover, and lead to promise_steps.stet.
import ./answer_ledger { AnswerLedger }
import ./answers { Answer, Replies, has_booking }
import ./audience { is_in_pool }
import ./box_office
import ./calendar { Season }
import ./classes { Class, Visit, id_tells_classes_apart, trips }
import ./focus { in_district }
import ./habits
import ./invitations { Invitation, is_left_out }
import ./moving { Move }
import ./plays { Play }
import ./program { Plan }
import ./town { District }

part promise_steps

// The way from the record to the chosen district. Check these two functions against state.stet's
// live values of the same names. They aren't spec functions, since a proof has to suppose that the
// calls in them return.
fn work_out(ledger: AnswerLedger, plan: Plan, district: District?) -> Page {
  known = ledger.add_to(habits.invent_record())
  town_classes = habits.forecast(known, plan)
  classes = in_district(town_classes, district)
  Page { ledger, plan, district, known, town_classes, classes }
}

fn work_out_plan(penciled: Plan, known: [Class]) -> Plan {
  booked_revivals = box_office.booked_revivals(known)
  penciled.including(booked_revivals)
}

data Page {
  ledger: AnswerLedger,
  plan: Plan,
  district: District?,
  known: List<Class>,
  town_classes: List<Class>,
  classes: List<Class>,
}

// Most promises ask only for this, and so hold for any plan at all.
spec fn Page.follows_the_way(self) -> Bool {
  is_possible(@ledger)
    and work_out(@ledger, @plan, @district) returns _
    and identical(self, work_out(@ledger, @plan, @district))
}

spec fn Page.has_plan_from(self, penciled: Plan) -> Bool {
  work_out_plan(penciled, @known) returns _ and identical(@plan, work_out_plan(penciled, @known))
}

// The page only ever holds such answers, as `AnswerLedger.read`, `AnswerLedger.set` and
// `moved_answers_are_possible` claim.
spec fn is_possible(ledger: AnswerLedger) -> Bool { ledger.fits(record()) }

spec fn record() -> [Class] { habits.invent_record() }

// Of the town and its answers.

// Every count takes each class of its list once, so with this no class is ever counted twice.
pub proof fn each_class_is_shown_once(page: Page) {
  require page.follows_the_way()
  claim page.classes.all_distinct(class => class.identity())

  town_has_each_class_once(page)
}

// Whatever plan is saved, nobody is shown at a play that isn't on, or on over two trips in a
// season.
pub proof fn visits_are_possible(page: Page, penciled: Plan) {
  require page.follows_the_way() and page.has_plan_from(penciled)
  claim every class in page.classes {
    every visit in class.visits { page.plan.stages(visit.play, visit.season) }
  }

  claim every class in page.classes {
    every season: Season { trips(class, season) <= 2 }
  }

  town_has_possible_visits(page, penciled)
}

// Whatever plan is saved, a class that booked comes, to a play that's on stage, and is fresh for it
// until then. A class that declined stays away.
pub proof fn answers_are_honored(page: Page, penciled: Plan) {
  require page.follows_the_way() and page.has_plan_from(penciled)
  claim every i, class in page.town_classes {
    class.identity() == record()[i].identity()
      and class.answers == page.ledger.of(record()[i]).answers
  }

  claim every class in page.town_classes {
    every it in class.answers { class.sees_in(it.play, it.season) == (it.reply == :booked) }
  }

  claim every class in page.town_classes {
    every it in class.answers {
      it.reply == :declined
        or (page.plan.stages(it.play, it.season) and class.is_fresh(it.play, it.season))
    }
  }
}

// Of the list to invite.

// No teacher gets two letters, or one for plays that their class has seen or is expected at sooner.
pub proof fn no_invitation_is_wasted(page: Page, plays: [Play], season: Season) {
  require page.follows_the_way()

  spec rows = invitations.list(page.classes, page.plan, plays, season)
  claim rows.all_distinct(row => row.id)
  claim every class in page.classes {
    (any row in rows { row.id == class.id() }) == any play in plays { class.is_fresh(play, season) }
  }

  each_class_is_shown_once(page)
  rows_stand_for_classes(rows, page.classes, class => any play in plays {
    class.is_fresh(play, season)
  })
}

// The list and the classes left out add up to the list with only the record and the bookings.
pub proof fn left_out_classes_add_up(page: Page, plays: [Play], season: Season) {
  require page.follows_the_way()

  spec rows = invitations.list(page.classes, page.plan, plays, season)
  spec left = invitations.left_out(page.classes, plays, season)
  spec whole = invitations.list(in_district(page.known, page.district), page.plan, plays, season)
  claim rows.size + left.size == whole.size

  lists_add_up(page.known, page.town_classes, page.plan, page.district, plays, season)
}

// No class is left out twice, or left out and invited too.
pub proof fn left_out_classes_count_once(page: Page, plays: [Play], season: Season) {
  require page.follows_the_way()

  spec rows = invitations.list(page.classes, page.plan, plays, season)
  spec left = invitations.left_out(page.classes, plays, season)
  claim left.all_distinct(class => class.identity())
  claim every class in left {
    every row in rows { row.id != class.id() }
  }

  each_class_is_shown_once(page)
  no_invitation_is_wasted(page, plays, season)
  filter_keeps_distinct(page.classes, class => is_left_out(class, plays, season))
}

// Of a move.

// A move books no class at the wrong age, so all that's promised here holds after any moves too.
pub proof fn moved_answers_are_possible(
  ledger: AnswerLedger,
  plan: Plan,
  move: Move,
  moved: (Plan, AnswerLedger),
) {
  require is_possible(ledger) and move.make(plan, ledger, record()) == some(moved)
  claim is_possible(moved.1)

  every_class_fits_after(move, ledger, moved.1)
}

spec fn has_booked_revivals(plan: Plan, ledger: AnswerLedger) -> Bool {
  every class in record() {
    every it in ledger.of(class).answers { it.reply == :declined or plan.has(it.play, it.season) }
  }
}

// So the next promise applies to any plan that the page shows.
pub proof fn plan_has_booked_revivals(page: Page, penciled: Plan) {
  require page.follows_the_way() and page.has_plan_from(penciled)
  claim has_booked_revivals(page.plan, page.ledger)
}

// The move back is never refused, and leaves the plan and every booking as they were.
pub proof fn moving_back_restores(
  ledger: AnswerLedger,
  plan: Plan,
  move: Move,
  moved: (Plan, AnswerLedger),
) {
  require is_possible(ledger) and has_booked_revivals(plan, ledger)
  require move.make(plan, ledger, record()) == some(moved)
  claim way_back(move).make(moved.0, moved.1, record()) is some((last_plan, last_ledger))
    and last_plan.matches(plan)
    and every class in record() { have_same_bookings(last_ledger.of(class), ledger.of(class)) }

  every_class_moves_back(ledger, plan, move, moved)
}

spec fn way_back(move: Move) -> Move { Move { ..move, from: move.to, to: move.from } }

spec fn have_same_bookings(one: Replies, other: Replies) -> Bool {
  every it: Answer {
    it.reply == :declined or one.answers.has(it) == other.answers.has(it)
  }
}
