// The brief's rules, for the very classes that the page shows. These follow the way that
// state.stet takes, from the invented record through the forecast to the chosen district.
import ./bookings
import ./calendar { Season }
import ./classes { Class, id_tells_classes_apart }
import ./focus { in_district }
import ./invitations { Invitation }
import ./plays { Play }
import ./program { Plan }
import ./town { District }

// Every count takes each class of its list once, so with this no class is ever counted twice.
pub proof fn each_class_is_shown_once(plan: Plan, district: District?) {
  spec shown = in_district(bookings.forecast(bookings.invent_record(), plan), district)
  claim shown.all_distinct(class => class.identity())

  record = bookings.invent_record()
  town = bookings.forecast(record, plan)
  prove town.all_distinct(class => class.identity())
}

// Nobody is shown at a play that isn't on, or on more than two trips in a season.
pub proof fn visits_are_possible(plan: Plan, district: District?) {
  spec shown = in_district(bookings.forecast(bookings.invent_record(), plan), district)
  claim every class in shown {
    every visit in class.visits { plan.stages(visit.play, visit.season) }
  }

  claim every class in shown {
    every season: Season { bookings.trips(class, season) <= 2 }
  }
}

// No teacher gets two letters, or one for plays that their class has seen or is expected at sooner.
pub proof fn no_invitation_is_wasted(
  plan: Plan,
  district: District?,
  plays: [Play],
  season: Season,
) {
  spec shown = in_district(bookings.forecast(bookings.invent_record(), plan), district)
  spec rows = invitations.list(shown, plays, season)
  claim rows.all_distinct(row => row.id)
  claim every class in shown {
    (any row in rows { row.id == class.id() }) == any play in plays { class.is_fresh(play, season) }
  }

  each_class_is_shown_once(plan, district)
  rows_stand_for_classes(rows, shown, class => any play in plays { class.is_fresh(play, season) })
}

proof fn filter_keeps_distinct(classes: [Class], is_kept: fn(Class) -> Bool) {
  require classes.all_distinct(class => class.identity())
  claim classes.filter(is_kept).all_distinct(class => class.identity())
}

proof fn rows_stand_for_classes(rows: [Invitation], classes: [Class], is_kept: fn(Class) -> Bool) {
  spec kept = classes.filter(is_kept)

  require classes.all_distinct(class => class.identity())
  require rows.size == kept.size and every i, row in rows { row.id == kept[i].id() }

  claim rows.all_distinct(row => row.id)
  claim every class in classes {
    (any row in rows { row.id == class.id() }) == is_kept(class)
  }

  filter_keeps_distinct(classes, is_kept)
  prove every one in classes {
    every other in classes {
      (one.id() == other.id()) == (one.identity() == other.identity())
    }
  } by {
    id_tells_classes_apart(one, other)
  }
}
