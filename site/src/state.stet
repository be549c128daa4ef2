// What the page knows, and every change that the director can make to it. The views go through
// this file alone. It takes the focus from the address and the director's work from saving.stet,
// and works out the rest.
import router
import ./rules/answers { Obstacle, Reply }
import ./rules/audience
import ./rules/box_office
import ./rules/calendar { Season }
import ./rules/classes { Class }
import ./rules/focus { Focus, Topic, in_district }
import ./rules/following
import ./rules/habits
import ./rules/moving { Move }
import ./rules/plays { Play }
import ./rules/program { Plan }
import ./rules/readiness
import ./rules/suggestion
import ./rules/town { District }
import ./rules/undoing { Cause, Replacement }
import ./saving { Parts }

live current = Focus.read(name => router.query(name))

live record = habits.invent_record()
live work = saving.kept_work(@record)

// The classes with what's certain: their visits on record, their bookings and their declines.
live known = @work.ledger.add_to(@record)

pub live booked_revivals = box_office.booked_revivals(@known)

// The plan and the answers are saved apart, so a booking keeps its play on stage by itself, even if
// the saved plan has lost it.
pub live plan = @work.penciled.including(@booked_revivals)
pub live can_clear = not @plan.matches(@booked_revivals)
pub live chosen_plays = @current.plays
pub live district = @current.district
pub live season = @current.season
pub live topic = @current.topic

// Only the latest step is offered, since undoing an older one first could lose revivals. The offer
// stays until it's taken or dismissed.
pub live undo_offer = @work.undoable.steps.last()?.cause

pub live troubles = @work.troubles
pub live has_answers = not @work.ledger.is_empty()

pub live town_classes = habits.forecast(@known, @plan)
pub live classes = in_district(@town_classes, @district)
pub live chosen_audience = audience.count(@classes, @chosen_plays, @season)
pub live outlooks = readiness.outlooks(@classes, @plan, @season)
pub live followed = following.find(@classes, @current.class_id)

fn show(next: Focus) {
  if next != @current { router.step(next.address()) }
}

// The plays are put in the repertoire's order, so that the same choice always has the same address.
pub fn choose_plays(plays: [Play]) {
  show(Focus { ..@current, plays: Play.all.filter(play => plays.has(play)) })
}

pub fn choose_district(district: District?) { show(Focus { ..@current, district }) }

pub fn choose_season(season: Season) { show(Focus { ..@current, season }) }

pub fn choose_topic(topic: Topic) { show(Focus { ..@current, topic }) }

pub fn follow(class_id: Str) { show(Focus { ..@current, class_id }) }

pub fn follow_in(class_id: Str, season: Season) { show(Focus { ..@current, class_id, season }) }

pub fn follow_on_grid(class_id: Str) { show(Focus { ..@current, class_id, topic: :audience }) }

pub fn set_play(play: Play, is_chosen: Bool) {
  var next = copy @current
  next.set_play(play, is_chosen)
  show(next)
}

fn class_among(among: [Class], id: Str) -> Class {
  among.first_where(class => class.id() == id) else panic("a row is about a class of the town")
}

pub fn obstacle(class_id: Str, play: Play, season: Season) -> Obstacle? {
  answers.obstacle(class_among(@known, class_id).answers, play, season)
}

pub fn is_answer_unsaved(class_id: Str, play: Play, season: Season) -> Bool {
  @work.is_answer_unsaved(class_id, play, season)
}

// With no reply, this takes the answer back. Returns false if it's refused.
pub fn answer(class_id: Str, play: Play, season: Season, reply: Reply?) -> Bool {
  @work.change(save => {
    // If only bookings hold the revival on stage, it mustn't go with the last of them.
    if @booked_revivals.has(play, season) and not @work.penciled.has(play, season) {
      var next = copy @work.penciled
      next.set(play, season, true)
      save(Parts { penciled: (next, @work.undoable) })
    }

    var ledger = copy @work.ledger
    if not ledger.set(class_among(@record, class_id), play, season, reply) { return false }
    save(Parts { ledger })
    true
  })
}

// Returns false if the revival has a booking, and so can't be rubbed out.
pub fn pencil(play: Play, season: Season, is_penciled: Bool) -> Bool {
  @work.change(save => {
    if not is_penciled and @booked_revivals.has(play, season) { return false }
    var next = copy @work.penciled, undoable = copy @work.undoable
    next.set(play, season, is_penciled)
    undoable.set_by_hand(play, season, is_penciled)
    save(Parts { penciled: (next, undoable) })
    true
  })
}

// Returns false if the move is refused.
pub fn move_revival(move: Move) -> Bool {
  @work.change(save => {
    (next, ledger) = move.make(@plan, @work.ledger, @record) else return false
    var undoable = copy @work.undoable
    undoable.set_by_hand(move.play, move.from, false)
    undoable.set_by_hand(move.play, move.to, true)

    // The answers are saved only if a booking moved. A tab that was opened on damaged answers has
    // none, and saving those would erase the ones that another tab may still count.
    has_bookings = @booked_revivals.has(move.play, move.from)
    save(Parts { penciled: (next, undoable), ledger: if has_bookings { ledger } else { none } })
    true
  })
}

pub fn suggest_plan() { replace_plan(:suggested) }

pub fn clear_plan() { replace_plan(:cleared) }

fn replace_plan(cause: Cause) {
  @work.change(save => {
    after = match cause {
      :suggested => suggestion.suggest(@known)
      :cleared => copy @booked_revivals
    }

    if @plan.matches(after) { return }
    var undoable = copy @work.undoable
    undoable.steps.push(Replacement { cause, before: @plan, after })
    save(Parts { penciled: (after, undoable) })
  })
}

pub fn undo() {
  var undoable = copy @work.undoable
  @work.change(save => {
    // The step that was offered may just have been dropped, with a plan that couldn't be saved.
    if @work.undoable != undoable { return }
    step = undoable.steps.pop() else panic("Undo is only offered for a step")
    var next = copy @work.penciled
    next.undo(step.before, step.after)
    save(Parts { penciled: (next.including(@booked_revivals), undoable) })
  })
}

pub fn dismiss_undo() { @work.drop_undo_steps() }
