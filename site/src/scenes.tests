// Opens the page with work already in it, for a test to start from.
import json
import test_tabs { BrowserTab, open_blank_tab, open_tab }
import ./entering { click_squares, enter, komenskeho, radnice }
import ./model { Pupils }
import ./reading { nobody, tally_of }
import ./rules/plays { Play }
import ./rules/town { District }

// Each text is in the browser's storage, under the same name, before the page opens.
pub fn open_with_saved(
  address: Str,
  plan: Str,
  answers: Str? = none,
  undo: Str? = none,
) -> BrowserTab {
  tab = open_blank_tab()
  tab.store(:local, "plan", plan)
  tab.store(:local, "answers", answers)
  tab.store(:session, "undo", undo)
  tab.visit(address)
  tab
}

pub fn open_with_plan(address: Str) -> BrowserTab {
  open_with_saved(address, json.encode(model.sample_plan))
}

pub fn open_with_answers(address: Str) -> BrowserTab {
  answers = json.encode(model.sample_answers)
  open_with_saved(address, json.encode(model.sample_plan), answers: answers)
}

pub fn open_with_devil() -> BrowserTab {
  tab = open_tab("/?topic=invite")
  tab.click("Pencil in for 2027/28")
  tab
}

pub fn open_with_golem_booked() -> BrowserTab {
  tab = open_tab("/?plays=devil.golem")
  click_squares(tab, [:devil, :golem])
  enter(tab, "Booked", :golem, komenskeho)
  tab
}

pub fn open_with_three_answers() -> BrowserTab {
  tab = open_tab("/")
  tab.click("Pencil in for 2027/28")
  expect tally_of(tab, :devil) == [nobody, nobody, "68 classes (1,549 children)"]
  for class in [radnice, komenskeho] { enter(tab, "Booked", :devil, class) }
  enter(tab, "Declined", :devil, "3.A of ZŠ Komenského")
  tab.click("Box office")
  tab
}

// The page with the model's sample plan penciled in, as every panel's tests see it. The last scene
// has the sample answers too.
pub data Scene { plays: List<Play>, district: District?, season: Int, has_answers: Bool = false }

pub const scenes: List<Scene> = [
  Scene { plays: [:devil, :golem], district: none, season: 2028 },
  Scene { plays: [:devil], district: :mills, season: 2029 },
  Scene { plays: [:fireflies, :otesanek, :golem], district: :estate, season: 2030 },
  Scene { plays: [:fireflies, :devil, :golem], district: none, season: 2028, has_answers: true },
]

pub fn Scene.open(self, topic: Str) -> BrowserTab {
  plays = @plays.map(play => "{play.name}").join(".")
  address = "/?topic={topic}&plays={plays}&district={@district?.name else ""}&season={@season}"
  if @has_answers { open_with_answers(address) } else { open_with_plan(address) }
}

pub fn Scene.classes(self) -> List<Pupils> { @classes_in(@season, @district) }

pub fn Scene.classes_in(self, season: Int, district: District?) -> List<Pupils> {
  if @has_answers {
    model.as_answered(season, district: district)
  } else {
    model.as_planned(season, district: district)
  }
}

pub fn Scene.pool(self) -> List<Pupils> { @classes().filter(p => p.is_fresh(@plays)) }

// Otherwise a panel that ignored the plan would pass its tests.
test "in every scene, the plan has used up some of the pool" {
  scene = each(scenes)
  unplanned = model.at_school(scene.season, district: scene.district)
  expect 0 < scene.pool().size < unplanned.count(p => p.is_fresh(scene.plays))
}

test "the sample answers change who comes, and so who is fresh" {
  (without, with_answers) = (model.as_planned(2028), model.as_answered(2028))
  expect without.count(p => p.is_fresh([:devil])) != with_answers.count(p => p.is_fresh([:devil]))
  expect without.count(p => p.comes([:devil])) != with_answers.count(p => p.comes([:devil]))
}
