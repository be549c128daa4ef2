// What the teachers' answers come to, for each revival.
import ./calendar { Season }
import ./classes { Class }
import ./plays { Play }
import ./program { Plan }

pub fn booked_classes(classes: [Class], play: Play, season: Season) -> Int {
  classes.count(class => class.is_booked(play, season))
}

// The revivals that have a booking, and so have to stay penciled in.
pub fn booked_revivals(classes: [Class]) -> Plan {
  var booked = Plan {}
  for class in classes {
    for answer in class.answers {
      if answer.reply == :booked { booked.set(answer.play, answer.season, true) }
    }
  }

  booked
}
