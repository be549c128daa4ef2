// What the page knows. It keeps the focus, the plan, the answers and Undo's steps, and works out
// the rest.
import router
import storage
import ./rules/answer_book { AnswerBook }
import ./rules/answers { Obstacle, Reply }
import ./rules/audience
import ./rules/bookings
import ./rules/box_office
import ./rules/calendar { Season }
import ./rules/classes { Class }
import ./rules/focus { Focus, Topic, in_district }
import ./rules/following
import ./rules/moving { Move }
import ./rules/plays { Play }
import ./rules/program { Plan }
import ./rules/readiness
import ./rules/suggestion
import ./rules/town { District }
import ./rules/undoing { Cause, Replacement, Undoable }

live record = bookings.invent_record()
live current = Focus.read(name => router.query(name))
live saved_plan = storage.slot("plan", Plan {}, shows_notice: false)

live saved_answers = storage.slot(
  "answers",
  AnswerBook(),
  from_text: text => AnswerBook.read(text, @record),
  shows_notice: false,
)

// Every tab has the same plan, and its own Undo.
live undoable = storage.slot("undo", Undoable {}, area: :session, shows_notice: false)

// The classes with what's certain: their visits on record, their bookings and their declines.
live known = @saved_answers.value.add_to(@record)

pub live booked_revivals = box_office.booked_revivals(@known)

// The plan and the answers are saved apart, so a booking keeps its play on stage by itself, even if
// the saved plan has lost it.
pub live plan = @saved_plan.value.including(@booked_revivals)
pub live can_clear = not @plan.matches(@booked_revivals)
pub live has_save_failed = @saved_plan.has_failed
pub live is_undo_unsaved = @undoable.has_failed
pub live is_plan_unreadable = @saved_plan.is_unreadable
pub live are_answers_unsaved = @saved_answers.has_failed
pub live are_answers_unreadable = @saved_answers.is_unreadable
pub live chosen_plays = @current.plays
pub live district = @current.district
pub live season = @current.season
pub live topic = @current.topic

// Only the latest step is offered, since undoing an older one first could lose revivals. The offer
// stays until it's taken or dismissed.
pub live undo_offer = @undoable.value.steps.last()?.cause

pub live town_classes = bookings.forecast(@known, @plan)
pub live classes = in_district(@town_classes, @district)
pub live chosen_audience = audience.count(@classes, @chosen_plays, @season)
pub live outlooks = readiness.outlooks(@classes, @plan, @season)
pub live followed = following.find(@classes, @current.class_id)

fn show(next: Focus) {
  if next != @current { router.step(next.address()) }
}

// The plays are put in the repertoire's order, so that the same choice always has the same address.
pub fn choose_plays(plays: [Play]) {
  show(Focus { ..@current, plays: Play.all.filter(play => plays.has(play)) })
}

pub fn choose_district(district: District?) { show(Focus { ..@current, district }) }

pub fn choose_season(season: Season) { show(Focus { ..@current, season }) }

pub fn choose_topic(topic: Topic) { show(Focus { ..@current, topic }) }

pub fn follow(class_id: Str) { show(Focus { ..@current, class_id }) }

pub fn follow_in(class_id: Str, season: Season) { show(Focus { ..@current, class_id, season }) }

pub fn follow_on_grid(class_id: Str) { show(Focus { ..@current, class_id, topic: :audience }) }

pub fn set_play(play: Play, is_chosen: Bool) {
  var next = copy @current
  next.set_play(play, is_chosen)
  show(next)
}

fn class_among(among: [Class], id: Str) -> Class {
  among.first_where(class => class.id() == id) else panic("a row is about a class of the town")
}

// A tab that the browser has frozen may have missed another's saves.
fn catch_up() {
  @saved_answers.read_again()
  @saved_plan.read_again()
}

// With no reply, this takes the answer back. Returns false if it's refused.
pub fn answer(class_id: Str, play: Play, season: Season, reply: Reply?) -> Bool {
  catch_up()

  // If only bookings hold the revival on stage, it mustn't go with the last of them.
  if @booked_revivals.has(play, season) and not @saved_plan.value.has(play, season) {
    @saved_plan.change(it => it.set(play, season, true))
  }

  class = class_among(@record, class_id)
  @saved_answers.change(it => it.set(class, play, season, reply))
}

pub fn obstacle(class_id: Str, play: Play, season: Season) -> Obstacle? {
  answers.obstacle(class_among(@known, class_id).answers, play, season)
}

// Returns false if the revival has a booking, and so can't be rubbed out.
pub fn pencil(play: Play, season: Season, is_penciled: Bool) -> Bool {
  catch_up()
  if not is_penciled and @booked_revivals.has(play, season) { return false }
  @saved_plan.change(it => it.set(play, season, is_penciled))
  keep_through_undo(play, season, is_penciled)
  true
}

fn keep_through_undo(play: Play, season: Season, is_penciled: Bool) {
  if @undoable.value.steps.is_empty() { return }
  @undoable.change(it => it.set_by_hand(play, season, is_penciled))
}

// Returns false if the move is refused.
pub fn move_revival(move: Move) -> Bool {
  catch_up()
  (next_plan, book) = move.make(@plan, @saved_answers.value, @record) else return false
  if @booked_revivals.has(move.play, move.from) { @saved_answers.set(book) }
  @saved_plan.set(next_plan)
  keep_through_undo(move.play, move.from, false)
  keep_through_undo(move.play, move.to, true)
  true
}

pub fn suggest_plan() {
  catch_up()
  replace_plan(suggestion.suggest(@known), :suggested)
}

pub fn clear_plan() {
  catch_up()
  replace_plan(@booked_revivals, :cleared)
}

fn replace_plan(after: Plan, cause: Cause) {
  if @plan.matches(after) { return }
  step = Replacement { cause, before: @plan, after }
  @undoable.change(it => it.steps.push(step))
  @saved_plan.set(after)
}

pub fn undo() {
  catch_up()
  step = @undoable.change(it => it.steps.pop()) else panic("Undo is only offered for a step")
  booked = @booked_revivals
  @saved_plan.change(it => {
    it.undo(step.before, step.after)
    it = it.including(booked)
  })
}

pub fn dismiss_undo() { @undoable.set(Undoable {}) }
