import test_tabs { BrowserTab, css, open_tab, role, wait }
import ../model
import ../reading { styled_number }
import ../scenes { scenes }

with test_tabs

// Reads a bar against its chart's axis, as a person would.
fn bar(tab: BrowserTab, chart: Str, season: Int, kind: Str) -> Int? {
  top = try tab.texts(css("#{chart} .axis span"))[0].replace(",", "").to_int()
  share = try styled_number(tab, "#{chart} [data-season='{season}'] [data-kind={kind}]")
  expect share <= 1.0
  (share * F64(top)).round().to_int()
}

test "the pool's bars are the fresh children and all those of the right age" {
  tab = open_tab("/?plays=devil.golem&district=ponds")
  plays: List<Play> = [:devil, :golem]
  for season in 2013..=2032 {
    all = model.at_school(season, district: :ponds)
    expect bar(tab, "pool", season, "fresh") == model.children(all, p => p.is_fresh(plays))
    expect bar(tab, "pool", season, "seen") == model.children(all, p => p.is_of_age(plays))
    percent = model.percent_fresh(all, plays)
    expect tab.texts(css("#pool [data-season='{season}'] .figure")) == ["{percent}%"]
  }
}

test "attendance counts a class once, though it came to both plays in one season" {
  tab = open_tab("/?plays=devil.golem")
  plays: List<Play> = [:devil, :golem]
  expect model.at_school(2018).any(p => p.comes([:devil]) and p.comes([:golem]))
  for season in 2013..=2032 {
    all = model.at_school(season)
    expect bar(tab, "attendance", season, "came") == model.children(all, p => p.comes(plays))
    expect bar(tab, "attendance", season, "everyone") == model.children(all, p => p.comes(Play.all))
  }

  came = model.children(model.at_school(2018), p => p.comes(plays))
  expect tab.texts(css("#attendance [data-season='2018'] .figure")) == [came.with_commas()]
  expect tab.texts(css("#attendance [data-season='2020'] .figure")) == ["closed"]
}

test "a bar chooses its season" {
  tab = open_tab("/")
  tab.click(css("#attendance [data-season='2015']"))
  expect tab.value("Season") == "2015"
}

test "with no play, the pool is empty" {
  tab = open_tab("/?plays=")
  expect bar(tab, "pool", 2027, "fresh") == 0 and tab.count(css("#pool .figure")) == 0
}

test "a bar's tooltip gives its numbers for the chosen district" {
  tab = open_tab("/?district=mills")
  all = model.at_school(2023, district: :mills)
  fresh = model.children(all, p => p.is_fresh([:devil]))
  of_age = model.children(all, p => p.is_of_age([:devil]))
  came = model.children(all, p => p.comes([:devil]))
  everyone = model.children(all, p => p.sees_now.size > 0)
  expect tab.attribute(css("#pool [data-season='2023']"), "data-tip")
    == "2023/24: {fresh} of {of_age} children fresh"
  expect tab.attribute(css("#attendance [data-season='2023']"), "data-tip")
    == "2023/24: {came} of the {everyone} children who came"
}

test "with a plan, both charts show the audiences that it would leave and draw" {
  scene = each(scenes)
  tab = scene.open("audience")
  for season in 2026..=2032 {
    all = scene.classes_in(season, scene.district)
    expect bar(tab, "pool", season, "fresh") == model.children(all, p => p.is_fresh(scene.plays))
    expect bar(tab, "pool", season, "seen") == model.children(all, p => p.is_of_age(scene.plays))
    expect tab.texts(css("#pool [data-season='{season}'] .figure"))
      == ["{model.percent_fresh(all, scene.plays)}%"]
    expect bar(tab, "attendance", season, "came") == model.children(all, p => p.comes(scene.plays))
    expect bar(tab, "attendance", season, "everyone") == model.children(all, p => p.comes(Play.all))
  }

  expect tab.name_of(css("#attendance [data-season='2027']")).ends_with("who are expected")
}

test "two plays that both need rest aren't marked ready because their pool is large" {
  tab = open_tab("/?plays=golem.robots")
  expect tab.count(css("[data-group=resting] .chosen")) == 2
  expect tab.texts(css("#pool [data-season='2027'] .figure")) == ["83%"]
  expect tab.count(css("#pool [data-season='2027'] .ready")) == 0
}

test "a season is marked ready only if each chosen play is, and always if the one play is" {
  // Neighbors in the repertoire are for much the same ages, so their pools overlap.
  from = each(0..Play.all.size)
  plays = Play.all[from..min(from + each(1, 2, 3), Play.all.size)]
  tab = open_tab("/?plays={plays.map(play => "{play.name}").join(".")}")
  for season in 2013..=2032 {
    is_marked = tab.count(css("#pool [data-season='{season}'] .ready")) == 1
    are_ready = plays.all(play => model.percent_fresh(model.at_school(season), [play]) >= 80)
    if is_marked { expect are_ready }
    if plays.size == 1 { expect is_marked == are_ready }
  }
}

test "the keyboard can find out how many children are of the right age for several plays" {
  tab = open_tab("/?plays=devil.golem")
  all = model.at_school(2027)
  fresh = model.children(all, p => p.is_fresh([:devil, :golem])).with_commas()
  of_age = model.children(all, p => p.is_of_age([:devil, :golem])).with_commas()
  tab.press_in(css(".cell[tabindex='0']"), "tab")
  wait(1s)
  expect tab.texts(role(:tooltip)) == ["2027/28: {fresh} of {of_age} children fresh"]
}

test "whatever a chart tells the pointer about a season, it tells the keyboard too" {
  season = each(2013..=2032)
  tab = open_tab("/?plays=devil.golem&district=woods&season={season}")
  column = ".chart [data-season='{season}']"
  tab.focus(css(".cell[tabindex='0']"))
  for _ in 0..tab.count(css(column)) {
    tab.press("tab")
    wait(1s)
    expect tab.count(css("{column}:focus")) == 1
    expect tab.texts(role(:tooltip)) == [tab.attribute(css("{column}:focus"), "data-tip") else ""]
  }
}

test "the pool's numbers can be read when Tab has to scroll the page to reach them" {
  tab = open_tab("/")
  tab.resize(1280, 720)
  tab.click("Include The Golem")
  tab.press_in(css(".cell[tabindex='0']"), "tab")
  wait(1s)
  expect tab.bounding_box(css(".theater")).y < 0.0
  expect tab.texts(role(:tooltip)) == ["2027/28: 2,764 of 3,645 children fresh"]
  tip = tab.bounding_box(role(:tooltip))
  expect tip.y >= 0.0 and tip.y + tip.height <= 720.0
}
