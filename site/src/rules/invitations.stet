// The list of classes that the box office should write to.
import csv
import fields
import ./answers { Reply }
import ./audience
import ./calendar { Season }
import ./classes { Class }
import ./plays { Play }
import ./program { Plan }

// A play that a class can answer for, its answer if it has given one, and any later season in which
// it's booked for that play.
pub data Question { key play: Play, reply: Reply?, later_booking: Season? }
pub Question is fields.Fields

pub data Invitation {
  id: Text,
  school: Text,
  class: Text,
  district: Text,
  children: Int,
  fresh_for: Text,
  last_visit: Text,
  questions: List<Question>,
}

pub Invitation is fields.Fields

// The row is about this class, and offers it just those of the plays that it's fresh for.
pub spec fn is_for(row: Invitation, class: Class, plays: [Play], season: Season) -> Bool {
  row.id == class.id()
    and row.school == class.school.title
    and row.class == "{season - class.started + 1}.{class.letter}"
    and row.district == class.school.district.title
    and row.children == class.children
    and row.fresh_for
      == plays.filter(play => class.is_fresh(play, season)).map(play => "{play.title}").join("; ")
}

// The row gives the class's latest visit before the season, and never a forecast as a fact.
spec fn tells_last_visit(row: Invitation, class: Class, season: Season) -> Bool {
  match class.visits.map(visit => visit.season).filter(visited => visited < season).max() {
    none => row.last_visit == "never"
    some(last) if last <= calendar.last_recorded => row.last_visit == calendar.label(last)
    some(last) if class.answers.any(it => it.season == last and it.reply == :booked) =>
      row.last_visit == "{calendar.label(last)} (booked)"
    some(last) => row.last_visit == "{calendar.label(last)} (expected)"
  }
}

// The row asks about just the chosen plays that are penciled in and fresh, and has each answer
// and each later booking.
spec fn asks_rightly(
  row: Invitation,
  class: Class,
  plan: Plan,
  plays: [Play],
  season: Season,
) -> Bool {
  every it: Question {
    row.questions.has(it)
      == (plays.has(it.play)
        and season > calendar.last_recorded
        and plan.has(it.play, season)
        and class.is_fresh(it.play, season)
        and it.reply == class.reply_to(it.play, season)
        and it.later_booking == class.later_booking(it.play, season))
  }
}

// A class gets one invitation, however many of the plays it's fresh for.
pub fn list(classes: [Class], plan: Plan, plays: [Play], season: Season) -> List<Invitation> {
  spec fresh = classes.filter(class => any play in plays { class.is_fresh(play, season) })
  claim result.size == fresh.size
  claim every i, row in result { is_for(row, fresh[i], plays, season) }
  claim every i, row in result { tells_last_visit(row, fresh[i], season) }
  claim every i, row in result { asks_rightly(row, fresh[i], plan, plays, season) }

  audience.pool(classes, plays, season).map(class => invite(class, plan, plays, season))
}

fn invite(class: Class, plan: Plan, plays: [Play], season: Season) -> Invitation {
  proved require any play in plays { class.is_fresh(play, season) }
  claim is_for(result, class, plays, season) and tells_last_visit(result, class, season)
  claim asks_rightly(result, class, plan, plays, season)

  fresh_for = plays.filter(play => class.is_fresh(play, season))
  penciled = fresh_for.filter(play => calendar.is_ahead(season) and plan.has(play, season))
  earlier = class.visits.map(visit => visit.season).filter(visited => visited < season)
  Invitation {
    id: class.id(),
    school: class.school.title,
    class: class.name_in(season),
    district: class.school.district.title,
    children: class.children,
    fresh_for: fresh_for.map(play => "{play.title}").join("; "),
    last_visit: earlier.max().map(visited => describe_visit(class, visited)) else "never",
    questions: penciled.map(play => Question {
      play,
      reply: class.reply_to(play, season),
      later_booking: class.later_booking(play, season),
    }),
  }
}

fn describe_visit(class: Class, season: Season) -> Text {
  label = calendar.label(season)
  if not calendar.is_ahead(season) { return label }
  is_booked = class.answers.any(answer => answer.is_booking_in(season))
  if is_booked { "{label} (booked)" } else { "{label} (expected)" }
}

// The classes that would be on the list, but for visits that are only expected.
pub fn left_out(classes: [Class], plays: [Play], season: Season) -> List<Class> {
  classes.filter(class => is_left_out(class, plays, season))
}

pub fn is_left_out(class: Class, plays: [Play], season: Season) -> Bool {
  audience.standing(class.for_certain(), plays, season).is_fresh()
    and not audience.standing(class, plays, season).is_fresh()
}

fn describe_answer(question: Question) -> Text {
  note = question.later_booking.map(later => " (booked for {calendar.label(later)})") else ""
  "{question.play.title}: {question.reply?.name else "no answer"}{note}"
}

pub fn to_csv(invitations: [Invitation]) -> Text {
  // Czech spreadsheets expect semicolons, since the comma is their decimal mark.
  var out = csv.Writer.for_people(';')
  out.write_row(["School", "Class", "District", "Children", "Fresh for", "Last visit", "Answer"])
  for row in invitations {
    out.write_row([
      row.school,
      row.class,
      row.district,
      "{row.children}",
      row.fresh_for,
      row.last_visit,
      row.questions.map(describe_answer).join("; "),
    ])
  }

  // Without a byte-order mark, Excel garbles the Czech letters.
  "\u{feff}{out.take_text()}"
}
