// Says what couldn't be saved or read, and what this tab shows in its place.
import ../state

pub view Warnings() {
  troubles = state.troubles

  if troubles.is_plan_unsaved { <Warning>"This browser couldn't save your plan."</Warning> }
  if troubles.is_undo_unsaved {
    <Warning>"This browser couldn't save the steps for Undo, so a reload may lose them."</Warning>
  }
  if troubles.plan_damage is some(damage) {
    <Warning>
      "Your saved plan couldn't be read, "
      if damage == :remembered {
        "but this tab still shows the revivals that it had."
      } else if state.plan.revivals.is_empty() {
        "so nothing is penciled in."
      } else if state.plan.matches(state.booked_revivals) {
        "so only what has a booking is penciled in."
      } else {
        "so only what has a booking or was set in this tab since is penciled in."
      }
    </Warning>
  }
  if troubles.are_answers_unsaved {
    <Warning>"This browser couldn't save the teachers' answers."</Warning>
  }
  if troubles.answers_damage is some(damage) {
    <Warning>
      "The teachers' saved answers couldn't be read, "
      if damage == :remembered {
        "but this tab still counts those that it had."
      } else if not state.has_answers {
        "so none of them is counted."
      } else {
        "so only those entered in this tab since are counted."
      }
    </Warning>
  }
  if troubles.has_given_way {
    <Warning>"Another tab has saved since, so this tab's unsaved changes were dropped."</Warning>
  }
}

view Warning(children: view()) {
  <p class="alert danger" role="alert">children()</p>
}
