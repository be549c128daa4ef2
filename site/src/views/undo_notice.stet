// Offers to take back the latest suggestion or clear. A toast would float over the page, so this
// has a place of its own in it.
import icons { Icon }
import ../rules/undoing { Cause }
import ../state

const other_controls = ":is(button, input, select):not(#undo *)"

table notice(cause: Cause) -> Str {
  :cleared   => "Cleared the plan."
  :suggested => "Penciled in a suggested plan for the whole town."
}

pub fn bring_into_sight() { Window.scroll_into_view("undo") }

pub view UndoNotice() {
  var came_from: Int? = none

  // As with a toast, F8 takes the focus to Undo, and it goes back once the offer is answered.
  task focus_on_f8 {
    run while state.undo_offer is not none

    loop {
      await Window.wait_for_key("F8")
      @came_from = Window.find(other_controls, "id").find_where(((_, has_focus)) => has_focus)
      Window.focus("undo-button")
    }
  }

  fn answer(is_undone: Bool) {
    if is_undone { state.undo() } else { state.dismiss_undo() }
    if @came_from.take() is some(index) { Window.focus_match(other_controls, index) }
  }

  // It's always here, so that a screen reader announces what appears in it.
  <div id="undo" role="status" tabindex="-1">
    if state.undo_offer is some(cause) {
      <div class="undo-notice">
        <span>{notice(cause)}</span>
        <button id="undo-button" class="small" on.click={answer(true)}>"Undo"</button>
        <button class="small icon ghost" aria-label="Dismiss" on.click={answer(false)}>
          <Icon name={icons.x}/>
        </button>
      </div>
    }
  </div>
}
