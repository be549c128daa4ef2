// The box office's buttons that move a revival by a season, and what the page says of a move.
import ../rules/box_office
import ../rules/calendar
import ../rules/classes { Class }
import ../rules/counting { Count }
import ../rules/moving { Hindrance, Move }
import ../rules/plays { Play }
import ../rules/program { Plan }
import ../state
import ./words

// A revival was `gone` if another tab had moved it or rubbed it out, and this one hadn't heard.
type Outcome = went(booked: Count) | refused | gone

pub type Attempt { move: Move, outcome: Outcome }

fn Attempt.still_holds(self, plan: Plan, classes: [Class]) -> Bool {
  (is_here, is_there) = (plan.has(@move.play, @move.from), plan.has(@move.play, @move.to))
  match @outcome {
    :went(_) => is_there and not is_here
    :refused => is_here and (is_there or not @move.hindered(classes).is_empty())
    :gone => not is_here
  }
}

pub view MoveButtons(play: Play, edit latest: Attempt?) {
  fn press(move: Move) {
    outcome: Outcome = if state.move_revival(move) {
      :went(box_office.tally(state.town_classes, play, move.to).booked)
    } else if state.plan.has(play, move.from) {
      :refused
    } else {
      :gone
    }

    @latest = Attempt { move, outcome }

    // Unless the move was refused, the button has gone with its play's row.
    if outcome == :refused {
      Window.scroll_into_view("move-refusal")
    } else {
      Window.focus("move-report")
    }
  }

  <div class="moves">
    for move in moving.offered(play, state.season) key move.to {
      verb = if move.to < move.from { "Bring forward" } else { "Put off" }
      caption = "{verb} to {calendar.label(move.to)}"

      // The second half of a double click would land on the play that had moved up.
      <button
        class="small"
        aria-label="{caption}: {play.title}"
        on.click={if event.click_count <= 1 { press(move) }}
      >
        {caption}
      </button>
    }
  </div>
  if @latest is some(Attempt { move, outcome: :refused }) and move.play == play {
    <Refusal move={move}/>
  }
}

view Refusal(move: Move) {
  live hindered = move.hindered(state.town_classes)

  to = calendar.label(move.to)

  <div id="move-refusal" class="alert danger" role="alert">
    if state.plan.has(move.play, move.to) {
      <p>"{move.play.title} can't be moved: it's already penciled in for {to}."</p>
    } else {
      <p>
        "{move.play.title} can't be moved to {to}: "
        "{@hindered.size.with_noun("booking", "bookings")} can't go with it."
      </p>
      <ul>
        for (class, why) in @hindered key class.id() { <li>{explain(move, class, why)}</li> }
      </ul>
    }
  </div>
}

// The class has its name of the chosen season, as in the list where its booking can be taken back.
fn explain(move: Move, class: Class, why: Hindrance) -> Text {
  reason = match why {
    :wrong_age => "would be too {if move.to < move.from { "young" } else { "old" }} for it ({words.grades(move.play)})"
    :two_bookings(one, other) => "already has {words.two_bookings(move.to, one, other)}"
  }

  "{class.name_in(move.from)} of {class.school.title} {reason}."
}

pub view MoveReport(edit latest: Attempt?) {
  live is_current = @latest is some(attempt)
    and attempt.move.from == state.season
    and attempt.still_holds(state.plan, state.town_classes)

  task forget_attempt {
    run while @latest is not none and not @is_current

    @latest = none
  }

  // It's always here, so that a screen reader announces what appears in it.
  <div id="move-report" role="status" tabindex="-1">
    if @latest is some(Attempt { move, outcome: :went(booked) }) {
      <p class="report">
        "{move.play.title} went to {calendar.label(move.to)}, "
        "with {words.classes_and_children(booked)} booked"
        if state.district is none { "." } else { " in the whole town." }
      </p>
    }
    if @latest is some(Attempt { move, outcome: :gone }) {
      <p class="report">
        "{move.play.title} can't be moved: it's no longer penciled in for {calendar.label(move.from)}."
      </p>
    }
  </div>
}
