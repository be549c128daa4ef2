import test_tabs { BrowserTab, css, open_tab }
import ../model
import ../reading { styled_number }
import ../scenes { open_with_plan, scenes }

with test_tabs

test "the map has every district's fresh children, whichever one is chosen" {
  tab = open_tab("/?topic=invite&plays=golem&district=woods")
  for district in District.all {
    all = model.at_school(2027, district: district)
    fresh = model.children(all, p => p.is_fresh([:golem]))
    expect tab.texts(css("#map-{district.name} > span"))
      == ["{fresh} fresh · {model.percent_fresh(all, [:golem])}%"]
    expect marked_short(tab).has(district) == (model.percent_fresh(all, [:golem]) < 80)
  }
}

test "a district on the map is chosen by one click, and let go by another" {
  tab = open_tab("/?topic=invite")
  tab.click(css("#map-ponds"))
  expect tab.texts(css(".districts [aria-pressed=true]")) == ["Rybníky"]
  tab.click(css("#map-ponds"))
  expect tab.texts(css(".districts [aria-pressed=true]")) == ["Whole town"]
}

test "turnout is for the latest run, and leaves out a play that was resting then" {
  tab = open_tab("/?topic=invite&plays=devil.golem")
  expect tab.is_visible("Fresh children who came to The Golem in 2025/26.")
  for district in District.all {
    all = model.at_school(2025, district: district)
    came = model.children(all, p => p.comes([:golem]))
    fresh = model.children(all, p => p.is_fresh([:golem]))
    expect tab.texts(css("#turnout-{district.name} .count")) == ["{came} of {fresh}"]
    expect styled_number(tab, "#turnout-{district.name} .meter span") == F64(100 * came / fresh)
  }
}

test "before a play's premiere there's no turnout" {
  tab = open_tab("/?topic=invite&plays=robots&season=2015")
  expect tab.is_visible("No chosen play has been staged by 2015/16.")
}

test "with a plan, the map has the children who will still be fresh" {
  scene = each(scenes)
  tab = scene.open("invite")
  for district in District.all {
    all = scene.classes_in(scene.season, district)
    fresh = model.children(all, p => p.is_fresh(scene.plays)).with_commas()
    percent = model.percent_fresh(all, scene.plays)
    expect tab.texts(css("#map-{district.name} > span")) == ["{fresh} fresh · {percent}%"]
    expect marked_short(tab).has(district) == (percent < 80)
  }
}

test "turnout is for the latest run that's penciled in, and not for one that's still to come" {
  tab = open_with_plan("/?topic=invite&plays=devil.golem&season=2029&district=ponds")
  expect tab.is_visible("Fresh children who are expected at Kate and the Devil in 2028/29.")
  for district in District.all {
    all = model.as_planned(2028, district: district)
    came = model.children(all, p => p.comes([:devil]))
    fresh = model.children(all, p => p.is_fresh([:devil]))
    expect tab.texts(css("#turnout-{district.name} .count")) == ["{came} of {fresh}"]
  }
}

fn marked_short(tab: BrowserTab) -> List<District> {
  District.all.filter(district => tab.count(css(".plot.short[d='{plot(district).outline}']")) == 1)
}

test "the map has a key, and Rybníky at 78% falls short where Staré Město at 80% doesn't" {
  tab = open_tab("/?topic=invite")
  expect tab.texts(css("#map-old_town > span, #map-ponds > span"))
    == ["385 fresh · 80%", "258 fresh · 78%"]
  expect marked_short(tab) == [:ponds]
  expect tab.texts(css(".legend li")) == ["80% fresh or more", "Under 80% fresh"]
  expect tab.texts(css(".legend .short")) == ["Under 80% fresh"]
}

test "in every season, just the districts under 80% have that color, and none is called ready" {
  scene = each(scenes)
  tab = scene.open("invite")
  for season in calendar.seasons {
    tab.type("Season", calendar.label(season))
    expect marked_short(tab) == District.all.filter(
      district => model.percent_fresh(scene.classes_in(season, district), scene.plays) < 80
    )

    expect tab.texts(css(".legend li")) == ["80% fresh or more", "Under 80% fresh"]
  }
}
