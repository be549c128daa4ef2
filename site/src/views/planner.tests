import test_tabs { css, open_tab }
import ../model
import ../reading { penciled }
import ../rules/program { Plan }
import ../scenes { scenes }

with test_tabs

test "penciled plays use up their audience, and a class at both is totaled once" {
  tab = open_tab("/?topic=plan&district=castle")
  tab.click("Kate and the Devil in 2028/29")
  tab.click("Greedy Otesánek in 2028/29")

  var plan = Plan {}
  for play in [Play.devil, Play.otesanek] { plan.set(play, 2028, true) }
  roll = model.roll(plan).filter(p => p.district == :castle)
  years = calendar.seasons_ahead.map(season => roll.filter(p => p.season == season))
  expect tab.texts(css("#plan-devil .percent"))
    == years.map(all => "{model.percent_fresh(all, [:devil])}%")
  expect tab.texts(css("#plan-devil strong"))
    == ["{model.children(years[1], p => p.comes([:devil]))}"]
  expect tab.texts(css(".totals strong"))
    == years.map(all => "{model.children(all, p => p.sees_now.size > 0)}")
  expect tab.count(css("#plan-devil .slot.ready"))
    == years.count(all => model.percent_fresh(all, [:devil]) >= 80)
  expect years[1].any(p => p.sees_now.size == 2)
}

test "the record marks a play's past runs" {
  tab = open_tab("/?topic=plan")
  all = model.at_school(2016)
  came = model.children(all, p => p.comes([:robots])).with_commas()
  expect tab.count(css("#plan-robots .past.staged")) == 3
  expect tab.attribute(css("#plan-robots .past.staged:nth-child(4)"), "data-tip")
    == "2016/17: 100% fresh, and {came} children came"
}

test "the plan outlasts a reload, and two tabs both add to it" {
  (tab, other) = (open_tab("/?topic=plan"), open_tab("/?topic=plan"))
  tab.click("The Golem in 2030/31")
  other.click("R.U.R. in 2030/31")
  tab.reload()
  expect penciled(tab).size == 2 and penciled(other).size == 2
  tab.click("The Golem in 2030/31")
  expect penciled(other).size == 1
}

test "every play is marked ready in just the seasons that it's four fifths fresh" {
  scene = each(scenes)
  tab = scene.open("plan")
  years = calendar.seasons.map(season => scene.classes_in(season, scene.district))
  for play in Play.all {
    percents = years.map(all => model.percent_fresh(all, [play]))
    for at, percent in percents {
      season = 2013 + at
      square = if season <= 2026 {
        "#plan-{play.name} .past:nth-child({at + 1})"
      } else {
        "#plan-{play.name} .slot:nth-of-type({season - 2026})"
      }

      label = if season <= 2026 { "data-tip" } else { "aria-description" }
      expect (tab.attribute(css(square), label) else "").words().list().has("{percent}%")
      expect (tab.count(css("{square}.ready")) == 1) == (percent >= 80)
    }
  }
}

test "a suggested plan is for the whole town, whichever district is chosen" {
  plans = ["all", "woods"].map(district => {
    tab = open_tab("/?topic=plan&district={district}", browser: district)
    tab.click("Suggest a plan")
    tab.stored(:local, "plan")
  })

  expect plans[0] is not none and plans[0] == plans[1]
}

test "a suggestion says that it's for the whole town, and stays once its notice is dismissed" {
  tab = open_tab("/?topic=plan")
  for target in ["Rybníky", "Suggest a plan"] { tab.click(target) }
  expect tab.is_visible("Penciled in a suggested plan for the whole town.")
  suggested = penciled(tab)
  expect suggested.filter_map(label => label.strip_suffix(" in 2027/28").map(title => "{title}"))
    == ["The Fireflies", "Kate and the Devil", "Greedy Otesánek", "Doctor Faust"]
  tab.click("Dismiss")
  tab.reload()
  expect penciled(tab) == suggested and tab.count("Undo") == 0
}
