// What the teachers' answers come to, for each revival.
import fields
import ./answers { has_booking }
import ./audience
import ./calendar { Season }
import ./classes { Class, Visit }
import ./counting { Count, count_where, is_count_of }
import ./plays { Play }
import ./program { Plan, Revival }

pub fn booked_classes(classes: [Class], play: Play, season: Season) -> Int {
  classes.count(class => class.is_booked(play, season))
}

// The revivals that have a booking, and so have to stay penciled in.
pub fn booked_revivals(classes: [Class]) -> Plan {
  claim every it: Revival {
    result.revivals.has(it) == any class in classes { class.is_booked(it.play, it.season) }
  }

  var booked = Plan {}
  for class in classes {
    for answer in class.answers {
      if answer.reply == :booked { booked.set(answer.play, answer.season, true) }
    }
  }

  booked
}

pub data Tally { key play: Play, booked: Count, declined: Count, expected: Count }

// `expected` has the classes that are only expected, with no booking.
pub fn tally(classes: [Class], play: Play, season: Season) -> Tally {
  claim result.play == play
  claim is_count_of(result.booked, classes, c => has_booking(c.answers, play, season))
  claim is_count_of(
    result.declined,
    classes,
    c => c.answers.any(it => it.play == play and it.season == season and it.reply == :declined),
  )
  claim is_count_of(
    result.expected,
    classes,
    c => c.visits.has(Visit { play, season }) and not has_booking(c.answers, play, season),
  )

  // The box office agrees with the other panels, and has no class in two of its parts.
  spec came = audience.count(classes, [play], season).came
  claim result.booked.classes + result.expected.classes == came.classes
  claim result.booked.children + result.expected.children == came.children
  claim result.booked.classes + result.declined.classes + result.expected.classes <= classes.size

  prove every c in classes { not c.is_booked(play, season) or c.sees_in(play, season) }
  proof parts_are_apart(classes, play, season)
  Tally {
    play,
    booked: count_where(classes, class => class.is_booked(play, season)),
    declined: count_where(classes, class => class.reply_to(play, season) == :declined),
    expected: count_where(
      classes,
      class => class.sees_in(play, season) and not class.is_booked(play, season),
    ),
  }
}

proof fn parts_are_apart(classes: [Class], play: Play, season: Season) {
  claim classes.count(c => c.is_booked(play, season))
      + classes.count(c => c.reply_to(play, season) == :declined)
      + classes.count(c => c.sees_in(play, season) and not c.is_booked(play, season))
    <= classes.size

  if classes.size > 0 { parts_are_apart(classes[1..], play, season) }
}

// A class counts once, however many plays it has booked.
pub fn total_booked(classes: [Class], season: Season) -> Count {
  claim is_count_of(result, classes, c => any play: Play { has_booking(c.answers, play, season) })

  count_where(classes, class => class.answers.any(answer => answer.is_booking_in(season)))
}

// One class's answer to one play.
pub data Entry {
  class_id: Text,
  play: Play,
  school: Text,
  class: Text,
  children: Int,
  title: Text,
  answer: Text,
}

pub Entry is fields.Fields

pub fn entries(classes: [Class], plays: [Play], season: Season) -> List<Entry> {
  classes.flat_map(class => plays.filter_map(play => entry(class, play, season)))
}

fn entry(class: Class, play: Play, season: Season) -> Entry? {
  reply = try class.reply_to(play, season)
  Entry {
    class_id: class.id(),
    play,
    school: class.school.title,
    class: class.name_in(season),
    children: class.children,
    title: play.title,
    answer: reply.name,
  }
}
