// The page with the model's sample plan penciled in, as every panel's tests see it.
import json
import test_tabs { BrowserTab, open_blank_tab }
import ./model { Pupils }
import ./rules/plays { Play }
import ./rules/town { District }

pub data Scene { plays: List<Play>, district: District?, season: Int }

pub const scenes: List<Scene> = [
  Scene { plays: [:devil, :golem], district: none, season: 2028 },
  Scene { plays: [:devil], district: :mills, season: 2029 },
  Scene { plays: [:fireflies, :otesanek, :golem], district: :estate, season: 2030 },
]

pub fn open_with_plan(address: Str) -> BrowserTab {
  tab = open_blank_tab()
  tab.store(:local, "plan", json.encode(model.sample_plan))
  tab.visit(address)
  tab
}

pub fn open_with_answers(address: Str) -> BrowserTab {
  tab = open_blank_tab()
  tab.store(:local, "plan", json.encode(model.sample_plan))
  tab.store(:local, "answers", json.encode(model.sample_answers))
  tab.visit(address)
  tab
}

pub fn Scene.open(self, topic: Str) -> BrowserTab {
  plays = @plays.map(play => "{play.name}").join(".")
  open_with_plan(
    "/?topic={topic}&plays={plays}&district={@district?.name else ""}&season={@season}"
  )
}

pub fn Scene.classes(self) -> List<Pupils> { model.as_planned(@season, district: @district) }

pub fn Scene.pool(self) -> List<Pupils> { @classes().filter(p => p.is_fresh(@plays)) }

// Otherwise a panel that ignored the plan would pass its tests.
test "in every scene, the plan has used up some of the pool" {
  scene = each(scenes)
  unplanned = model.at_school(scene.season, district: scene.district)
  expect 0 < scene.pool().size < unplanned.count(p => p.is_fresh(scene.plays))
}
