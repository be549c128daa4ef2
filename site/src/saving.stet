// Keeps the plan, the answers and Undo's steps in the browser. What can't be saved is shown until
// it can be, or until another tab has saved in its place.
import storage
import ./rules/answer_ledger { AnswerLedger }
import ./rules/habits
import ./rules/box_office
import ./rules/calendar { Season }
import ./rules/plays { Play }
import ./rules/program { Plan }
import ./rules/undoing { Undoable }

pub live record = habits.invent_record()

// A slot whose save has failed stops hearing other tabs. So these two are only read, and always
// have what was last saved, by any tab.
live saved_plan =
  storage.slot("plan", Plan {}, shows_notice: false, on.outside_change: hear_of_plan())

live saved_answers = storage.slot(
  "answers",
  AnswerLedger(),
  from_text: text => AnswerLedger.read(text, @record),
  shows_notice: false,
  on.outside_change: hear_of_answers(),
)

// These two are only written.
live plan_writer = storage.slot("plan", Plan {}, shows_notice: false)

live answers_writer = storage.slot(
  "answers",
  AnswerLedger(),
  from_text: text => AnswerLedger.read(text, @record),
  shows_notice: false,
)

// Every tab has the same plan, and its own Undo.
live saved_undoable = storage.slot("undo", Undoable {}, area: :session, shows_notice: false)

// Undo's steps are saved or dropped with the plan that they led to. Undoing a step that was never
// saved would take away any of its squares that another tab has penciled in.
data Draft { plan: Plan, undoable: Undoable }

var unsaved_plan: Draft? = none
var unsaved_answers: AnswerLedger? = none

// Whether this tab has given up what it couldn't save, since the director's last change.
pub var has_given_way = false

pub live plan = @unsaved_plan?.plan else @saved_plan.value
pub live answers = @unsaved_answers else @saved_answers.value
pub live undoable = @unsaved_plan?.undoable else @saved_undoable.value
pub live is_plan_unsaved = @unsaved_plan is not none
pub live are_answers_unsaved = @unsaved_answers is not none
pub live is_plan_unreadable = @saved_plan.is_unreadable
pub live are_answers_unreadable = @saved_answers.is_unreadable

pub live is_undo_unsaved = not @undoable.steps.is_empty()
  and (@saved_undoable.has_failed or not @saved_undoable.value.steps.starts_with(@undoable.steps))

// Whether this tab shows anything that was saved. A slot keeps that even once its text is damaged.
pub live has_saved_revivals = @plan.revivals.any(it => @saved_plan.value.revivals.has(it))
pub live has_saved_answers = @answers.overlaps(@saved_answers.value)

pub fn is_answer_unsaved(class_id: Str, play: Play, season: Season) -> Bool {
  @answers.reply_of(class_id, play, season) != @saved_answers.value.reply_of(class_id, play, season)
}

// If the storage was only emptied, there's no other tab's work to give way to.
fn hear_of_plan() {
  if @is_plan_unsaved and @saved_plan.found is not none { give_way() }
}

fn hear_of_answers() {
  if @saved_answers.found is none { return }
  if @are_answers_unsaved or has_taken_off_a_booked_revival() { give_way() }
}

// Saving such a plan would leave the booking behind, if its play was moved.
fn has_taken_off_a_booked_revival() -> Bool {
  draft = @unsaved_plan else return false
  booked = box_office.booked_revivals(@saved_answers.value.add_to(@record))
  booked.revivals.any(it => @saved_plan.value.revivals.has(it) and not draft.plan.revivals.has(it))
}

// Saving what this tab has would now erase another's work. It all goes together, since a move is
// partly in the plan and partly in the answers.
fn give_way() {
  @unsaved_plan = none
  @unsaved_answers = none
  @has_given_way = true
}

// Each change begins with this, since a tab that the browser has frozen may have missed another's
// saves.
pub fn catch_up() {
  @has_given_way = false
  @saved_answers.read_again()
  @saved_plan.read_again()
}

pub fn save_plan(plan: Plan, undoable: Undoable) {
  @unsaved_plan = Draft { plan, undoable }
  save_what_is_unsaved()
}

pub fn save_answers(answers: AnswerLedger) {
  @unsaved_answers = answers
  save_what_is_unsaved()
}

pub fn save_both(plan: Plan, undoable: Undoable, answers: AnswerLedger) {
  @unsaved_answers = answers
  save_plan(plan, undoable)
}

// If a write fails, but what's saved says the same already, then nothing is unsaved.
fn save_what_is_unsaved() {
  if @unsaved_answers is some(ledger) {
    @answers_writer.set(ledger)
    if not @answers_writer.has_failed or ledger.matches(@saved_answers.value) {
      @unsaved_answers = none
      @saved_answers.read_again()
    }
  }

  if @unsaved_plan is some(draft) {
    @plan_writer.set(draft.plan)
    if not @plan_writer.has_failed or draft.plan.matches(@saved_plan.value) {
      @unsaved_plan = none
      @saved_plan.read_again()
      @saved_undoable.change(it => it = copy draft.undoable)
    }
  }
}

pub fn dismiss_undo() {
  if edit @unsaved_plan is some(draft) { draft.undoable = Undoable {} }
  @saved_undoable.change(it => it.steps.clear())
}
