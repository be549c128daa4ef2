// The box office's buttons that move a revival by a season, and what the page says of a move.
import ../rules/audience { Count }
import ../rules/box_office
import ../rules/calendar
import ../rules/moving { Move }
import ../rules/plays { Play }
import ../state
import ./words

type Outcome = went(booked: Count)

pub type Attempt { move: Move, outcome: Outcome }

pub view MoveButtons(play: Play, edit latest: Attempt?) {
  fn press(move: Move) {
    if not state.move_revival(move) { return }
    booked = box_office.tally(state.town_classes, play, move.to).booked
    @latest = Attempt { move, outcome: :went(booked) }

    // The button goes with its play's row.
    Window.focus("move-report")
  }

  <div class="moves">
    for move in moving.offered(play, state.season) key move.to {
      verb = if move.to < move.from { "Bring forward" } else { "Put off" }
      caption = "{verb} to {calendar.label(move.to)}"

      // The second half of a double click would land on the play that had moved up.
      <button
        class="small"
        aria-label="{caption}: {play.title}"
        on.click={if event.click_count <= 1 { press(move) }}
      >
        {caption}
      </button>
    }
  </div>
}

pub view MoveReport(edit latest: Attempt?) {
  live is_current = @latest is some(Attempt { move, .. })
    and move.from == state.season
    and not state.plan.has(move.play, move.from)
    and state.plan.has(move.play, move.to)

  task forget_attempt {
    run while @latest is not none and not @is_current

    @latest = none
  }

  // It's always here, so that a screen reader announces what appears in it.
  <div id="move-report" role="status" tabindex="-1">
    if @latest is some(Attempt { move, outcome: :went(booked) }) {
      <p class="report">
        "{move.play.title} went to {calendar.label(move.to)}, "
        "with {words.classes_and_children(booked)} booked"
        if state.district is none { "." } else { " in the whole town." }
      </p>
    }
  </div>
}
