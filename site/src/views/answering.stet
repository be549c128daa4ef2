// A class's answers to the plays that it's invited to, in its row of the list.
import ../rules/answers { Obstacle, Reply }
import ../rules/calendar { Season }
import ../rules/invitations { Invitation, Question }
import ../rules/plays { Play }
import ../state
import ./words

const choices: List<Reply?> = [:booked, :declined, none]

table caption(reply: Reply?) -> Str {
  some(:booked)   => "Booked"
  some(:declined) => "Declined"
  none            => "No answer"
}

// These are buttons, since the arrow keys of a select would enter each answer that they passed.
pub view Answers(row: Invitation, season: Season) {
  // The play that was last answered in this row, and whether the answer was taken.
  var latest: (Play, Bool)? = none

  fn answer(play: Play, reply: Reply?) {
    @latest = (play, state.answer(row.id, play, season, reply))
  }

  <div class="answers">
    for question in row.questions {
      <Choices row={row} question={question} on.answer={answer(question.play, value)}>
        if @latest is some((play, is_taken)) and play == question.play {
          if is_taken and state.is_answer_unsaved(row.id, play, season) {
            <p>"This answer couldn't be saved."</p>
          }
          if not is_taken and state.obstacle(row.id, play, season) is some(obstacle) {
            <p role="alert">{refusal(row, play, season, obstacle)}</p>
          }
        }
      </Choices>
    }
  </div>
}

view Choices(row: Invitation, question: Question, children: view(), on.answer: Reply?) {
  about = "{question.play.title} for {row.class} of {row.school}"

  <div>
    if state.chosen_plays.size > 1 { <small>{question.play.title}</small> }
    <div class="choices" role="group" aria-label={about}>
      for at, choice in choices key at {
        <button
          class="plain"
          data-reply={choice?.name else "none"}
          aria-label="{caption(choice)}: {about}"
          aria-pressed={question.reply == choice}
          on.click={on.answer(choice)}
        >
          {caption(choice)}
        </button>
      }
    </div>
    if question.later_booking is some(later) {
      <p class="later">"Booked for {calendar.label(later)}"</p>
    }
    children()
  </div>
}

fn refusal(row: Invitation, play: Play, season: Season, obstacle: Obstacle) -> Text {
  reason = match obstacle {
    :booked_in(other) => "it's already booked for that play in {calendar.label(other)}"
    :two_bookings(one, other) => "it already has {words.two_bookings(season, one, other)}"
  }

  "{row.class} can't be booked for {play.title}: {reason}."
}
