import test_tabs { BrowserTab, css, open_tab, role }
import ../model
import ../rules/plays { Play }
import ../rules/town { District }
import ../scenes { open_with_plan, scenes }

with test_tabs

fn said(tab: BrowserTab) -> List<Text> { tab.texts(css(".verdict h2, .verdict .detail")) }

test "one play's verdict gives its fresh audience in the district" {
  tab = open_tab("/?plays=golem&district=estate")
  all = model.at_school(2027, district: :estate)
  fresh = model.children(all, p => p.is_fresh([:golem]))
  of_age = model.children(all, p => p.is_of_age([:golem]))
  expect said(tab)[1]
    == "At the start of 2027/28, it's new to {fresh} of the {of_age} children of its age in Sídliště. Its previous season: 2025/26."
  expect tab.texts(css(".figures dd")).last()
    == "{all.count(p => p.is_of_age([:golem]) and p.has_seen.has(:golem))}"
}

test "the headline follows a play through its life" {
  tab = open_tab("/?plays=robots")
  for (season, headline) in [
    ("2015/16", "R.U.R. has yet to premiere"),
    ("2016/17", "R.U.R. is on stage"),
    ("2017/18", "R.U.R. should rest until 2019/20"),
    ("2019/20", "R.U.R. is ready to return"),
  ] {
    tab.type("Season", season)
    expect said(tab)[0] == headline
  }
}

test "a play penciled in from the stage has to rest afterward, until it's rubbed out" {
  tab = open_tab("/")
  tab.click("Pencil in for 2027/28")
  expect tab.is_visible("Kate and the Devil is penciled in")
  expect tab.count(css("#cell-2027-2 [data-standing=came]")) == 1
  tab.click("Next season")
  expect tab.has_text(css(".verdict h2"), "should rest until")
  tab.click("Previous season")
  tab.click("Rub out for 2027/28")
  expect tab.is_visible("Kate and the Devil is ready to return")
  tab.click("Previous season")
  expect tab.count(css(".pencil")) == 0
}

test "several plays count each class once, and say what adding them up would give" {
  plays: List<Play> = [:kasparek, :devil, :golem]
  tab = open_tab("/?plays=kasparek.devil.golem&season=2018")
  all = model.at_school(2018)
  pool = model.children(all, p => p.is_fresh(plays)).with_commas()
  added_up = plays.sum(play => model.children(all, p => p.is_fresh([play]))).with_commas()
  contested = all.count(p => plays.count(play => p.is_fresh([play])) > 1)
  expect said(tab) == [
    "3 plays are fresh to {pool} children between them",
    "They compete for {contested} classes. Each of those is counted once here, where adding up the plays would promise {added_up} children.",
  ]
  expect tab.texts(css(".figures dd")) == [
    "{model.percent_fresh(all, plays)}%",
    "{all.count(p => p.is_fresh(plays))}",
    "{all.count(p => p.comes(plays))}",
  ]
  expect tab.count(css(".marionette")) == 3 and tab.is_visible(role(:img, "Puppet for The Golem"))
}

test "plays for different ages don't compete" {
  tab = open_tab("/?plays=fox.faust")
  expect said(tab)[1] == "No class is fresh for more than one of them, so they don't compete."
}

test "unticking the last play empties the stage" {
  tab = open_tab("/")
  tab.click("Include Kate and the Devil")
  expect said(tab)[0] == "The stage is empty" and tab.count(css(".marionette")) == 0
}

test "in a district, only its own classes are competed for" {
  tab = open_tab("/?plays=devil.golem&district=mills")
  both = model.at_school(2027, district: :mills)
    .count(p => p.is_fresh([:devil]) and p.is_fresh([:golem]))
  expect said(tab)[1].starts_with("They compete for {both} classes.")
}

test "while a play is on stage, its previous season is the one before" {
  tab = open_tab("/?plays=robots&season=2021")
  expect said(tab)[1].ends_with("Its previous season: 2016/17.")
}

test "with a plan, the figures leave out the classes that will have seen the plays" {
  scene = each(scenes)
  (tab, all, pool) = (scene.open("plan"), scene.classes(), scene.pool())
  expected = all.count(p => p.comes(scene.plays))
  seen = all.count(p => p.is_of_age(scene.plays)) - pool.size
  expect tab.texts(css(".figures dt, .figures dd")) == [
    "fresh",
    "{model.percent_fresh(all, scene.plays)}%",
    "fresh classes",
    "{pool.size}",
    if expected > 0 { "of them are expected" } else { "seen it already" },
    "{if expected > 0 { expected } else { seen }}",
  ]
}

test "with a plan, plays compete only for the classes that will still be fresh for them" {
  scene = each(scenes.filter(scene => scene.plays.size > 1))
  (tab, all, plays) = (scene.open("plan"), scene.classes(), scene.plays)
  pool = model.children(all, p => p.is_fresh(plays)).with_commas()
  added_up = plays.sum(play => model.children(all, p => p.is_fresh([play]))).with_commas()
  contested = all.count(p => plays.count(play => p.is_fresh([play])) > 1)
  expect said(tab) == [
    "{plays.size} plays are fresh to {pool} children between them",
    "They compete for {contested} classes. Each of those is counted once here, where adding up the plays would promise {added_up} children.",
  ]
}

test "a play's previous season may be one that's penciled in" {
  tab = open_with_plan("/?topic=plan&plays=golem&season=2030")
  expect said(tab)[0] == "The Golem is penciled in"
  expect said(tab)[1].ends_with("Its previous season: 2027/28 (penciled in).")
}

test "a play that won't be ready by the last season is told to rest past it" {
  tab = open_with_plan("/?topic=plan&plays=golem&season=2031")
  expect model.percent_fresh(model.as_planned(2032), [:golem]) < 80
  expect said(tab)[0] == "The Golem should rest past 2032/33"
}

test "a play that's penciled in too soon is still told when a rest would make it ready" {
  tab = open_tab("/?topic=plan&plays=golem")
  expect said(tab)[0] == "The Golem should rest until 2029/30"
  tab.click("The Golem in 2028/29")
  expect said(tab)[0] == "The Golem should rest until 2029/30"
}

// It ran in 2018/19, and by 2022/23 only one of its five grades would have been there to see it.
test "the rest that a play needed isn't lengthened by the runs that it had later" {
  tab = open_tab("/?plays=golem&season=2019")
  expect model.percent_fresh(model.at_school(2021), [:golem]) < 80
  expect said(tab)[0] == "The Golem should rest until 2022/23"
}

// On a phone that's 390 pixels wide, each side curtain takes a twentieth of that.
const curtain_width = 19.5

fn expect_whole_between_curtains(tab: BrowserTab, selector: Str) {
  stage = tab.bounding_box(css(".scene"))
  boxes = tab.bounding_boxes(css(selector))
  expect not tab.overflows_horizontally(css(selector))
  for at, box in boxes {
    expect box.x >= curtain_width and box.x + box.width <= 390.0 - curtain_width
    expect box.y >= stage.y and box.y + box.height <= stage.y + stage.height
    expect not boxes[..at].any(other => other.overlaps(box))
  }
}

test "on a phone, the classes that came in a past season are clear of the curtain" {
  tab = open_tab("/")
  tab.resize(390, 800)
  tab.type("Season", "2014/15")
  expect tab.texts(css(".figures > :last-child > *")) == ["of them came that season", "61"]
  expect_whole_between_curtains(tab, ".figures > :last-child > *")
}

test "on a phone, every figure and label on the stage is whole, whatever is chosen" {
  set_time_limit(120s)
  names = Play.all.map(play => "{play.name}")
  plays = each(names + ["", "devil.golem", names.join(".")])
  tab = open_with_plan("/?topic=rivals&plays={plays}")
  tab.resize(390, 800)
  for season in calendar.seasons {
    tab.type("Season", calendar.label(season))
    expect_whole_between_curtains(tab, ".verdict > *, .figures dt, .figures dd")
  }

  tab.type("Season", "2027/28")
  for district in District.all {
    tab.click(district.title)
    expect_whole_between_curtains(tab, ".verdict > *, .figures dt, .figures dd")
  }
}
