// The steps that Undo can take back. They're saved, so that they outlast a reload.
import json { Json }
import ./calendar { Season }
import ./plays { Play }
import ./program { Plan, Revival }

pub type Cause = cleared | suggested
Cause is Json

// A step that replaced the whole plan.
pub data Replacement { cause: Cause, before: Plan, after: Plan }
Replacement is Json

// The latest step is the last.
pub data Undoable { steps: List<Replacement> = [] }
pub Undoable is Json

// Whether the step added or removed the revival. Those are the ones that `Plan.undo` puts back.
spec fn Replacement.changes(self, revival: Revival) -> Bool {
  @before.revivals.has(revival) != @after.revivals.has(revival)
}

// What's set by hand is no part of an earlier step, so Undo leaves it alone.
pub fn Undoable.set_by_hand(edit self, play: Play, season: Season, is_penciled: Bool) {
  spec square = Revival { play, season }
  claim every step in @steps { not step.changes(square) }

  // No step is lost, and each still brings back all the rest of its plan.
  claim @steps.size == (old @steps).size
  claim every i, was in old @steps {
    every other: Revival {
      other == square
        or (@steps[i].before.revivals.has(other) == was.before.revivals.has(other)
          and @steps[i].changes(other) == was.changes(other))
    }
  }

  for edit step in @steps {
    step.before.set(play, season, is_penciled)
    step.after.set(play, season, is_penciled)
  }
}
