// Decides whether a resting play is ready to return, and which plays it would compete with.
import ./audience { Audience }
import ./calendar { Season }
import ./classes { Class }
import ./plays { Play }
import ./program { Plan }

// A play is ready when this share of the children of its age are a fresh audience.
pub const ready_percent = 80

pub fn is_ready(found: Audience) -> Bool {
  require found.fresh.children >= 0 and found.seen.children >= 0
  spec fresh = found.fresh.children
  spec seen = found.seen.children
  claim result == (fresh > 0 and fresh * 100 >= ready_percent * (fresh + seen))

  // The director is never sent to an empty house, or one where over a fifth know the ending.
  claim if result { fresh > 0 and seen * 4 <= fresh }

  found.percent_fresh() >= ready_percent
}

fn is_ready_in(classes: [Class], play: Play, season: Season) -> Bool {
  spec fresh = classes.sum(c => if c.is_fresh(play, season) { Int(c.children) } else { 0 })
  spec of_age = classes.sum(c => if c.is_right_age(play, season) { Int(c.children) } else { 0 })
  claim result == (fresh > 0 and fresh * 100 >= 80 * of_age)

  is_ready(audience.count(classes, [play], season))
}

// Whether the class would be fresh in `until`, if it didn't see the play from `from` onward.
spec fn would_be_fresh(class: Class, play: Play, from: Season, until: Season) -> Bool {
  class.is_right_age(play, until)
    and every visit in class.visits { visit.play != play or visit.season >= from }
}

// Whether the play would be ready in `until`, if it rested from `from` onward.
spec fn is_rested(classes: [Class], play: Play, from: Season, until: Season) -> Bool {
  fresh = classes.sum(c => if would_be_fresh(c, play, from, until) { Int(c.children) } else { 0 })
  of_age = classes.sum(c => if c.is_right_age(play, until) { Int(c.children) } else { 0 })
  fresh > 0 and fresh * 100 >= 80 * of_age
}

// The first season in which the play would be ready, if it rested from this one on. Its later runs
// are left out, or one that came too soon would lengthen the very rest that's to replace it.
fn next_ready(classes: [Class], play: Play, season: Season) -> Season? {
  claim if result is some(found) { found > season and is_rested(classes, play, season, found) }
  claim every skipped in season + 1..(result else calendar.last_season + 1) {
    not is_rested(classes, play, season, skipped)
  }

  so_far = classes.map(class => class.as_of(season))
  for later in season + 1..=calendar.last_season {
    prove every c in classes {
      c.as_of(season).is_fresh(play, later) == would_be_fresh(c, play, season, later)
    }

    prove is_ready_in(so_far, play, later) == is_rested(classes, play, season, later)
    if is_ready_in(so_far, play, later) { return later }
  }

  none
}

pub type Verdict = on_stage | ready | resting(until: Season?) | before_premiere

pub fn verdict(classes: [Class], plan: Plan, play: Play, season: Season) -> Verdict {
  spec has_run = any earlier: Season { earlier < season and plan.stages(play, earlier) }
  spec is_resting = has_run and not plan.stages(play, season)
  claim (result == :on_stage) == plan.stages(play, season)
  claim (result == :ready) == (is_resting and is_ready_in(classes, play, season))
  claim (result is :resting(_)) == (is_resting and not is_ready_in(classes, play, season))

  // A play that rests as long as it's told to is then ready, and no shorter rest would do.
  claim if result is :resting(some(until)) {
    until > season and is_rested(classes, play, season, until)
  }

  claim if result is :resting(until) {
    every sooner in season + 1..(until else calendar.last_season + 1) {
      not is_rested(classes, play, season, sooner)
    }
  }

  if plan.stages(play, season) { return :on_stage }
  if plan.last_run([play], season) is none { return :before_premiere }
  if is_ready_in(classes, play, season) { return :ready }
  :resting(next_ready(classes, play, season))
}

// How one play stands in a season.
pub data Outlook { key play: Play, audience: Audience, verdict: Verdict, last_run: Season? }

// Of two plays that need more rest, the shorter wait is first, and then the larger fresh audience.
// One with no season to return in is after any that has one.
spec fn may_precede(first: Outlook, second: Outlook) -> Bool {
  is_no_smaller = first.audience.fresh.children >= second.audience.fresh.children
  match (first.verdict, second.verdict) {
    (:resting(some(one)), :resting(some(other))) => one < other or (one == other and is_no_smaller)
    (:resting(none), :resting(some(_))) => false
    (:resting(none), :resting(none)) => is_no_smaller
    else => true
  }
}

// Every play's outlook, with the shortest wait first, and then the largest fresh audience.
pub fn outlooks(classes: [Class], plan: Plan, season: Season) -> List<Outlook> {
  claim is_permutation(result.map(outlook => outlook.play), Play.all)
  claim every outlook in result {
    outlook.audience == audience.count(classes, [outlook.play], season)
      and outlook.verdict == verdict(classes, plan, outlook.play, season)
  }

  claim every later in 0..result.size {
    every earlier in 0..later { may_precede(result[earlier], result[later]) }
  }

  all = Play.all.map(play => Outlook {
    play,
    audience: audience.count(classes, [play], season),
    verdict: verdict(classes, plan, play, season),
    last_run: plan.last_run([play], season - 1),
  })

  all.sorted_by(
    outlook => (available_from(outlook.verdict, season), -outlook.audience.fresh.children)
  )
}

fn available_from(verdict: Verdict, season: Season) -> Int {
  if verdict is :resting(until) { until else calendar.last_season + 1 } else { season }
}

pub data Rival { key play: Play, shared_classes: Int }

spec fn wanted_by(rival: Play, classes: [Class], plays: [Play], season: Season) -> Int {
  classes.count(c => c.is_fresh(rival, season) and any play in plays { c.is_fresh(play, season) })
}

// The other plays that want classes from the pool of `plays`, with the closest rival first.
pub fn rivals(classes: [Class], plays: [Play], season: Season) -> List<Rival> {
  claim every rival in result {
    rival.shared_classes == wanted_by(rival.play, classes, plays, season)
  }

  claim every play: Play {
    (any rival in result { rival.play == play })
      == (not plays.has(play) and wanted_by(play, classes, plays, season) > 0)
  }

  claim every i in 1..result.size { result[i - 1].shared_classes >= result[i].shared_classes }

  pool = audience.pool(classes, plays, season)
  others = Play.all.filter(play => not plays.has(play))
  all = others.map(play => Rival {
    play,
    shared_classes: pool.count(c => c.is_fresh(play, season)),
  })

  prove every play: Play {
    pool.count(c => c.is_fresh(play, season)) == wanted_by(play, classes, plays, season)
  }

  prove every play: Play {
    plays.has(play)
      or all.has(Rival { play, shared_classes: pool.count(c => c.is_fresh(play, season)) })
  }

  all.filter(rival => rival.shared_classes > 0).sorted_by(rival => -rival.shared_classes)
}
