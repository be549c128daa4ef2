// Keeps the director's work in the browser: what's penciled in, the answers and Undo's steps. What
// can't be saved is shown until it can be, or until another tab has saved in its place.
//
// What a change does to that work is decided in state.stet, which has the only instance of this.
import json
import storage
import ./drafts { draft_of }
import ./rules/answer_ledger { AnswerLedger }
import ./rules/box_office
import ./rules/calendar { Season }
import ./rules/classes { Class }
import ./rules/plays { Play }
import ./rules/program { Plan }
import ./rules/undoing { Undoable }

const plan_key = "plan"
const answers_key = "answers"

// The parts of the work to save. Each replaces what's saved, even if that's damaged, and a part
// that's none is left alone.
pub data Parts { penciled: (Plan, Undoable)? = none, ledger: AnswerLedger? = none }

// Saved text can't be read. A tab that was open by then may still show what the text said.
pub type Damage = remembered | forgotten

pub data Troubles {
  is_plan_unsaved: Bool,
  is_undo_unsaved: Bool,
  are_answers_unsaved: Bool,
  plan_damage: Damage?,
  answers_damage: Damage?,
  has_given_way: Bool,
}

// `record` has the classes as they are on record, whose answers the saved ones have to be.
pub helper kept_work(record: List<Class>) {
  live saved_plan =
    storage.slot(plan_key, Plan {}, shows_notice: false, on.outside_change: hear_of_plan())

  live saved_answers = storage.slot(
    answers_key,
    AnswerLedger(),
    from_text: text => AnswerLedger.read(text, record),
    shows_notice: false,
    on.outside_change: hear_of_answers(),
  )

  live plan_draft = draft_of(@saved_plan, plan_key, json.try_decode<Plan>, Plan.matches)

  live answers_draft = draft_of(
    @saved_answers,
    answers_key,
    text => AnswerLedger.read(text, record),
    AnswerLedger.matches,
  )

  // Every tab has the same plan, and its own Undo.
  live saved_undoable = storage.slot("undo", Undoable {}, area: :session, shows_notice: false)

  // Undo's steps are saved or dropped with the plan that they led to, so these count only while
  // that is unsaved. Undoing a step that was never saved would take away any of its squares that
  // another tab has penciled in.
  var unsaved_undoable = Undoable {}

  // Whether this tab has given up what it couldn't save, since the director's last change.
  var has_given_way = false

  // This may lack a revival that has a booking, which `state.plan` never does.
  pub live penciled = @plan_draft.unsaved else @saved_plan.value
  pub live ledger = @answers_draft.unsaved else @saved_answers.value
  pub live undoable = if @plan_draft.is_unsaved { @unsaved_undoable } else { @saved_undoable.value }

  // This is the only way to save a plan or an answer, and `make` is given the function that does
  // it. It catches up first, since a tab that the browser has frozen may have missed another's
  // saves.
  pub fn change<R>(make: fn(fn(take Parts)) -> R) -> R {
    @has_given_way = false
    @saved_answers.read_again()
    @saved_plan.read_again()
    make(parts => save(parts))
  }

  // This also tries again to save whatever couldn't be saved before.
  fn save(take parts: Parts) {
    if take parts.ledger is some(ledger) { @answers_draft.set(ledger) }
    if take parts.penciled is some((plan, undoable)) {
      @plan_draft.set(plan)
      @unsaved_undoable = undoable
    }

    _ = @answers_draft.try_to_save()
    if @plan_draft.try_to_save() {
      steps = @unsaved_undoable
      @saved_undoable.change(it => it = copy steps)
    }
  }

  // The steps are this tab's own, so there's nothing to catch up with.
  pub fn drop_undo_steps() {
    @unsaved_undoable = Undoable {}
    @saved_undoable.change(it => it.steps.clear())
  }

  // If the storage was only emptied, there's no other tab's work to give way to.
  fn hear_of_plan() {
    if @plan_draft.is_unsaved and @saved_plan.found is not none { give_way() }
  }

  fn hear_of_answers() {
    if @saved_answers.found is none { return }
    if @answers_draft.is_unsaved or has_taken_off_a_booked_revival() { give_way() }
  }

  // Saving such a plan would leave the booking behind, if its play was moved.
  fn has_taken_off_a_booked_revival() -> Bool {
    draft = @plan_draft.unsaved else return false
    booked = box_office.booked_revivals(@saved_answers.value.add_to(record))
    booked.revivals.any(it => @saved_plan.value.revivals.has(it) and not draft.revivals.has(it))
  }

  // Saving what this tab has would now erase another's work. It all goes together, since a move is
  // partly in the plan and partly in the answers.
  fn give_way() {
    @plan_draft.drop()
    @answers_draft.drop()
    @has_given_way = true
  }

  live are_steps_saved =
    not @saved_undoable.has_failed and @saved_undoable.value.steps.starts_with(@undoable.steps)

  // Whether this tab shows anything that was saved. A slot keeps that even once its text is
  // damaged.
  live shows_saved_revivals = @penciled.revivals.any(it => @saved_plan.value.revivals.has(it))
  live shows_saved_answers = @ledger.overlaps(@saved_answers.value)

  pub live troubles = Troubles {
    is_plan_unsaved: @plan_draft.is_unsaved,
    is_undo_unsaved: not @undoable.steps.is_empty() and not @are_steps_saved,
    are_answers_unsaved: @answers_draft.is_unsaved,
    plan_damage: if @saved_plan.is_unreadable { damage(@shows_saved_revivals) } else { none },
    answers_damage: if @saved_answers.is_unreadable { damage(@shows_saved_answers) } else { none },
    has_given_way: @has_given_way,
  }

  pub fn is_answer_unsaved(class_id: Str, play: Play, season: Season) -> Bool {
    @ledger.reply_of(class_id, play, season)
      != @saved_answers.value.reply_of(class_id, play, season)
  }
}

fn damage(is_still_shown: Bool) -> Damage {
  if is_still_shown { :remembered } else { :forgotten }
}
