// What the teachers' answers come to, for each revival.
import fields
import ./audience { Count }
import ./calendar { Season }
import ./classes { Class }
import ./plays { Play }
import ./program { Plan }

pub fn booked_classes(classes: [Class], play: Play, season: Season) -> Int {
  classes.count(class => class.is_booked(play, season))
}

// The revivals that have a booking, and so have to stay penciled in.
pub fn booked_revivals(classes: [Class]) -> Plan {
  var booked = Plan {}
  for class in classes {
    for answer in class.answers {
      if answer.reply == :booked { booked.set(answer.play, answer.season, true) }
    }
  }

  booked
}

pub data Tally { key play: Play, booked: Count, declined: Count, expected: Count }

// `expected` has the classes that are only expected, with no booking.
pub fn tally(classes: [Class], play: Play, season: Season) -> Tally {
  Tally {
    play,
    booked: count_where(classes, class => class.is_booked(play, season)),
    declined: count_where(classes, class => class.reply_to(play, season) == :declined),
    expected: count_where(
      classes,
      class => class.sees_in(play, season) and not class.is_booked(play, season),
    ),
  }
}

// A class counts once, however many plays it has booked.
pub fn total_booked(classes: [Class], season: Season) -> Count {
  count_where(classes, class => class.answers.any(answer => answer.is_booking_in(season)))
}

fn count_where(classes: [Class], is_counted: fn(Class) -> Bool) -> Count {
  Count {
    classes: classes.count(is_counted),
    children: classes.sum(class => if is_counted(class) { Int(class.children) } else { 0 }),
  }
}

// One class's answer to one play.
pub data Entry {
  class_id: Text,
  play: Play,
  school: Text,
  class: Text,
  children: Int,
  title: Text,
  answer: Text,
}

pub Entry is fields.Fields

pub fn entries(classes: [Class], plays: [Play], season: Season) -> List<Entry> {
  classes.flat_map(class => plays.filter_map(play => entry(class, play, season)))
}

fn entry(class: Class, play: Play, season: Season) -> Entry? {
  reply = try class.reply_to(play, season)
  grade = class.grade_in(season) else panic("a class that answered is at school")
  Entry {
    class_id: class.id(),
    play,
    school: class.school.title,
    class: "{grade}.{class.letter}",
    children: class.children,
    title: play.title,
    answer: reply.name,
  }
}
