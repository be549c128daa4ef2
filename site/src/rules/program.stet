// What's on stage in each season: the record of the past, and the director's plan for the future.
import json { Json }
import ./calendar { Season }
import ./plays { Play }

// The theater was shut by the pandemic in this season.
pub const closed_season = 2020

table recorded(season: Season) -> List<Play> {
  2013 => [:gingerbread, :kasparek, :goldenhair, :golem]
  2014 => [:kasparek, :devil, :sharpsight, :faust]
  2015 => [:fox, :devil, :otesanek, :goblin]
  2016 => [:fireflies, :goldenhair, :goblin, :robots]
  2017 => [:gingerbread, :kasparek, :sharpsight, :golem]
  2018 => [:fox, :kasparek, :devil, :golem]
  2019 => [:fireflies, :goldenhair, :otesanek, :faust]
  2021 => [:gingerbread, :sharpsight, :golem, :robots]
  2022 => [:fox, :kasparek, :devil, :goblin]
  2023 => [:fireflies, :devil, :otesanek, :faust]
  2024 => [:gingerbread, :goldenhair, :sharpsight, :golem]
  2025 => [:kasparek, :goldenhair, :golem, :robots]
  2026 => [:fox, :kasparek, :sharpsight, :goblin]
  else => []
}

pub data Revival { play: Play, season: Season }
Revival is Json

// The revivals that the director has penciled in. Nothing else is staged in the seasons ahead.
pub data Plan { revivals: List<Revival> = [] }
pub Plan is Json

pub fn Plan.has(self, play: Play, season: Season) -> Bool {
  @revivals.has(Revival { play, season })
}

pub fn Plan.set(edit self, play: Play, season: Season, is_penciled: Bool) {
  claim every revival: Revival {
    @revivals.has(revival)
      == if revival == Revival { play, season } {
        is_penciled
      } else {
        (old @revivals).has(revival)
      }
  }

  @revivals.retain(revival => revival != Revival { play, season })
  if is_penciled { @revivals.push(Revival { play, season }) }
}

// This plan, and any of the other's revivals that it lacks.
pub fn Plan.including(self, other: Plan) -> Plan {
  claim every it: Revival {
    result.revivals.has(it) == (@revivals.has(it) or other.revivals.has(it))
  }

  Plan { revivals: copy @revivals + other.revivals.filter(revival => not @revivals.has(revival)) }
}

// Whether the two have the same revivals, in any order.
pub fn Plan.matches(self, other: Plan) -> Bool {
  @revivals.all(it => other.revivals.has(it)) and other.revivals.all(it => @revivals.has(it))
}

// Takes back the step from `before` to `after`, and keeps any other change that's been made since.
pub fn Plan.undo(edit self, before: Plan, after: Plan) {
  claim every revival: Revival {
    @revivals.has(revival)
      == if before.revivals.has(revival) == after.revivals.has(revival) {
        (old @revivals).has(revival)
      } else {
        before.revivals.has(revival)
      }
  }

  @revivals.retain(revival => before.revivals.has(revival) or not after.revivals.has(revival))
  for revival in before.revivals {
    if not after.revivals.has(revival) { @set(revival.play, revival.season, true) }
  }
}

pub fn Plan.stages(self, play: Play, season: Season) -> Bool {
  claim result
    == if season <= calendar.last_recorded {
      recorded(season).has(play)
    } else {
      @revivals.has(Revival { play, season })
    }

  if calendar.is_ahead(season) { @has(play, season) } else { recorded(season).has(play) }
}

pub fn Plan.on_stage(self, season: Season) -> List<Play> {
  Play.all.filter(play => @stages(play, season))
}

// The latest season in which any of the plays is staged, up to and including `until`.
pub fn Plan.last_run(self, plays: [Play], until: Int) -> Season? {
  claim if result is some(run) {
    run <= until and any play in plays { @stages(play, run) }
  }

  claim every season: Season {
    if season <= until and any play in plays { @stages(play, season) } {
      result is some(run) and season <= run
    }
  }

  calendar.seasons.last_where(season => season <= until and plays.any(p => @stages(p, season)))
}

test "penciling a play in twice is the same as doing it once" {
  var plan = Plan {}
  plan.set(:golem, 2028, true)
  plan.set(:golem, 2028, true)
  expect plan.on_stage(2028) == [:golem] and plan.on_stage(2029) == []
  expect plan.last_run([:golem], 2027) == 2025 and plan.last_run([:golem], 2028) == 2028
  plan.set(:golem, 2028, false)
  expect plan == Plan {}
}

test "no plan changes what was staged in the past" (plan: Plan) {
  for season in 2013..=2026 { expect plan.on_stage(season) == recorded(season) }
}
