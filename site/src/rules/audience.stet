// Counts the audience for one play or for several. However many plays there are, each class has
// just one standing, which is how it's kept from being counted twice.
import ./calendar { Season }
import ./classes { Class }
import ./counting { Count }
import ./plays { Play }

pub type Standing =
  | came       // It was fresh when the season opened, and came to one of the plays during it.
  | untapped   // It was fresh for at least one of the plays, and came to none of them.
  | seen       // It has already seen each of the plays that it's the right age for.
  | wrong_age  // None of the plays is for its grade, or it isn't at school.

pub fn Standing.is_fresh(self) -> Bool { self is :came | :untapped }

pub fn standing(class: Class, plays: [Play], season: Season) -> Standing {
  claim result.is_fresh() == any play in plays { class.is_fresh(play, season) }
  claim (result == :came) == any play in plays { class.sees_in(play, season) }
  claim (result == :wrong_age) == every play in plays { not class.is_right_age(play, season) }

  if not plays.any(play => class.is_right_age(play, season)) { return :wrong_age }
  if plays.any(play => class.sees_in(play, season)) { return :came }
  if plays.any(play => class.is_fresh(play, season)) { :untapped } else { :seen }
}

// `came` is a part of `fresh`. Together, `fresh` and `seen` are everyone who is the right age.
pub data Audience { fresh: Count = Count {}, came: Count = Count {}, seen: Count = Count {} }

pub fn Audience.right_age(self) -> Int { @fresh.children + @seen.children }

// This is rounded down, so that a play never looks readier than it is.
pub fn Audience.percent_fresh(self) -> Int {
  spec whole = @fresh.children + @seen.children
  claim if whole > 0 and @fresh.children >= 0 {
    result * whole <= 100 * @fresh.children < (result + 1) * whole
  }

  claim if whole == 0 { result == 0 }

  percent(@fresh.children, @right_age())
}

pub fn percent(part: Int, whole: Int) -> Int {
  if whole > 0 { part * 100 / whole } else { 0 }
}

pub spec fn is_in_pool(class: Class, plays: [Play], season: Season) -> Bool {
  any play in plays { class.is_fresh(play, season) }
}

spec fn attends(class: Class, plays: [Play], season: Season) -> Bool {
  any play in plays { class.sees_in(play, season) }
}

spec fn is_of_age(class: Class, plays: [Play], season: Season) -> Bool {
  any play in plays { class.is_right_age(play, season) }
}

spec fn children_if(is_counted: Bool, class: Class) -> Int {
  if is_counted { Int(class.children) } else { 0 }
}

pub fn count(classes: [Class], plays: [Play], season: Season) -> Audience {
  claim result.fresh.classes == classes.count(c => is_in_pool(c, plays, season))
  claim result.fresh.children == classes.sum(c => children_if(is_in_pool(c, plays, season), c))
  claim result.came.classes == classes.count(c => attends(c, plays, season))
  claim result.came.children == classes.sum(c => children_if(attends(c, plays, season), c))
  claim result.seen.classes
    == classes.count(c => is_of_age(c, plays, season) and not is_in_pool(c, plays, season))
  claim result.fresh.children + result.seen.children
    == classes.sum(c => children_if(is_of_age(c, plays, season), c))

  // The theater is never promised more classes or children than there are.
  claim result.fresh.classes + result.seen.classes <= classes.size
  claim result.fresh.children + result.seen.children <= classes.sum(c => Int(c.children))
  claim 0 <= result.came.children <= result.fresh.children and result.seen.children >= 0

  var audience = Audience {}
  for class in classes {
    found = standing(class, plays, season)
    if found.is_fresh() { audience.fresh.add(class) }
    if found == :came { audience.came.add(class) }
    if found == :seen { audience.seen.add(class) }
  }

  audience
}

// The classes that are fresh for at least one of the plays.
pub fn pool(classes: [Class], plays: [Play], season: Season) -> List<Class> {
  claim result == classes.filter(class => is_in_pool(class, plays, season))

  classes.filter(class => standing(class, plays, season).is_fresh())
}

// The classes that two plays compete for, since they're fresh for both.
pub fn shared(classes: [Class], one: Play, other: Play, season: Season) -> Int {
  claim result
    == classes.count(c => is_in_pool(c, [one], season) and is_in_pool(c, [other], season))

  classes.count(class => class.is_fresh(one, season) and class.is_fresh(other, season))
}

// The classes that are fresh for more than one of the plays.
pub fn contested(classes: [Class], plays: [Play], season: Season) -> Int {
  claim result <= classes.count(c => is_in_pool(c, plays, season))
  claim if plays is [one, other] { result == shared(classes, one, other, season) }

  classes.count(class => plays.count(play => class.is_fresh(play, season)) > 1)
}

// Two plays together have the classes of each, less one for every class that they share.
pub proof fn shared_classes_count_once(classes: [Class], one: Play, other: Play, season: Season) {
  claim count(classes, [one, other], season).fresh.classes
    == count(classes, [one], season).fresh.classes
      + count(classes, [other], season).fresh.classes
      - shared(classes, one, other, season)

  // Without this, the prover has to try each pair of plays in turn.
  prove every c in classes {
    is_in_pool(c, [one, other], season)
      == (is_in_pool(c, [one], season) or is_in_pool(c, [other], season))
  }
}

// Ticking more plays never loses a child, and never gains more than those plays have of their own.
pub proof fn pooling_is_bounded(classes: [Class], first: [Play], more: [Play], season: Season) {
  spec before = count(classes, first, season).fresh.children
  spec added = count(classes, more, season).fresh.children
  claim before
    <= classes.sum(c => children_if(is_in_pool(c, first + more, season), c))
    <= before + added
}
