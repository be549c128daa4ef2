// Keeps the plan, the answers and Undo's steps in the browser. What can't be saved is shown until
// it can be, or until another tab has saved in its place.
import json
import storage
import ./drafts { draft_of }
import ./rules/answer_ledger { AnswerLedger }
import ./rules/habits
import ./rules/box_office
import ./rules/calendar { Season }
import ./rules/plays { Play }
import ./rules/program { Plan }
import ./rules/undoing { Undoable }

pub live record = habits.invent_record()

const plan_key = "plan"
const answers_key = "answers"

live saved_plan =
  storage.slot(plan_key, Plan {}, shows_notice: false, on.outside_change: hear_of_plan())

live saved_answers = storage.slot(
  answers_key,
  AnswerLedger(),
  from_text: read_answers,
  shows_notice: false,
  on.outside_change: hear_of_answers(),
)

live plan_draft = draft_of(@saved_plan, plan_key, json.try_decode<Plan>, Plan.matches)
live answers_draft = draft_of(@saved_answers, answers_key, read_answers, AnswerLedger.matches)

fn read_answers(text: Str) -> AnswerLedger? { AnswerLedger.read(text, @record) }

// Every tab has the same plan, and its own Undo.
live saved_undoable = storage.slot("undo", Undoable {}, area: :session, shows_notice: false)

// Undo's steps are saved or dropped with the plan that they led to, so these count only while that
// is unsaved. Undoing a step that was never saved would take away any of its squares that another
// tab has penciled in.
var unsaved_undoable = Undoable {}

// Whether this tab has given up what it couldn't save, since the director's last change.
pub var has_given_way = false

pub live plan = @plan_draft.shown
pub live answers = @answers_draft.shown
pub live undoable = if @is_plan_unsaved { @unsaved_undoable } else { @saved_undoable.value }
pub live is_plan_unsaved = @plan_draft.is_unsaved
pub live are_answers_unsaved = @answers_draft.is_unsaved
pub live is_plan_unreadable = @saved_plan.is_unreadable
pub live are_answers_unreadable = @saved_answers.is_unreadable

pub live is_undo_unsaved = not @undoable.steps.is_empty()
  and (@saved_undoable.has_failed or not @saved_undoable.value.steps.starts_with(@undoable.steps))

// Whether this tab shows anything that was saved. A slot keeps that even once its text is damaged.
pub live has_saved_revivals = @plan.revivals.any(it => @saved_plan.value.revivals.has(it))
pub live has_saved_answers = @answers.overlaps(@saved_answers.value)

pub fn is_answer_unsaved(class_id: Str, play: Play, season: Season) -> Bool {
  @answers.reply_of(class_id, play, season) != @saved_answers.value.reply_of(class_id, play, season)
}

// If the storage was only emptied, there's no other tab's work to give way to.
fn hear_of_plan() {
  if @is_plan_unsaved and @saved_plan.found is not none { give_way() }
}

fn hear_of_answers() {
  if @saved_answers.found is none { return }
  if @are_answers_unsaved or has_taken_off_a_booked_revival() { give_way() }
}

// Saving such a plan would leave the booking behind, if its play was moved.
fn has_taken_off_a_booked_revival() -> Bool {
  draft = @plan_draft.unsaved else return false
  booked = box_office.booked_revivals(@saved_answers.value.add_to(@record))
  booked.revivals.any(it => @saved_plan.value.revivals.has(it) and not draft.revivals.has(it))
}

// Saving what this tab has would now erase another's work. It all goes together, since a move is
// partly in the plan and partly in the answers.
fn give_way() {
  @plan_draft.drop()
  @answers_draft.drop()
  @has_given_way = true
}

// Each change begins with this, since a tab that the browser has frozen may have missed another's
// saves.
pub fn catch_up() {
  @has_given_way = false
  @saved_answers.read_again()
  @saved_plan.read_again()
}

pub fn save_plan(plan: Plan, undoable: Undoable) {
  @plan_draft.set(plan)
  @unsaved_undoable = undoable
  save_what_is_unsaved()
}

pub fn save_answers(answers: AnswerLedger) {
  @answers_draft.set(answers)
  save_what_is_unsaved()
}

pub fn save_both(plan: Plan, undoable: Undoable, answers: AnswerLedger) {
  @answers_draft.set(answers)
  save_plan(plan, undoable)
}

fn save_what_is_unsaved() {
  _ = @answers_draft.try_to_save()
  if @plan_draft.try_to_save() {
    steps = @unsaved_undoable
    @saved_undoable.change(it => it = copy steps)
  }
}

pub fn dismiss_undo() {
  @unsaved_undoable = Undoable {}
  @saved_undoable.change(it => it.steps.clear())
}
