// Says why a revival can't be rubbed out, beside the button that was pressed.
import ../rules/box_office
import ../rules/calendar { Season }
import ../rules/plays { Play }
import ../state
import ./words

pub view CantRubOut(play: Play, season: Season, ...p) {
  live booked = box_office.booked_classes(state.town_classes, play, season)

  if @booked == 0 { return }

  <p role="alert" ...>
    "{play.title} can't be rubbed out of {calendar.label(season)}: "
    "{words.classes(@booked)} {if @booked == 1 { "is" } else { "are" }} booked."
  </p>
}
