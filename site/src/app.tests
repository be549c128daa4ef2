import test_tabs { BrowserTab, css, open_blank_tab, open_tab, role, wait }
import ./model
import ./reading { styled_number }
import ./rules/answer_ledger { AnswerLedger }
import ./rules/plays { Play }
import ./rules/program { Plan }
import ./scenes { open_with_answers, scenes }

with test_tabs

fn group(tab: BrowserTab, name: Str) -> List<Text> { tab.texts(css("[data-group={name}] .title")) }

fn chosen(tab: BrowserTab) -> List<Text> { tab.texts(css(".repertoire .chosen .title")).sorted() }

test "the plays that are ready are those with four fifths of their audience fresh" {
  tab = open_tab("/")
  ready = Play.all.filter(play => model.percent_fresh(model.at_school(2027), [play]) >= 80)
  expect group(tab, "ready").sorted() == ready.map(play => "{play.title}").sorted()
  expect group(tab, "ready").first() == "Kate and the Devil"
  expect group(tab, "resting").size == 12 - ready.size
  expect group(tab, "resting")[..3] == ["R.U.R.", "Princess Goldenhair", "Budulínek and the Fox"]
  expect tab.texts(css("[data-play=golem] .note")) == ["grades 4–8 · until 2029/30"]
}

test "each play's share follows the season and the district" {
  tab = open_tab("/")
  tab.type("Season", "2019/20")
  tab.click("Podhradí")
  for play in Play.all {
    percent = model.percent_fresh(model.at_school(2019, district: :castle), [play])
    expect tab.texts(css("[data-play={play.name}] .share")) == ["{percent}%"]
    expect styled_number(tab, "[data-play={play.name}] .meter span") == F64(percent)
  }

  fresh = model.children(model.at_school(2019, district: :castle), p => p.is_fresh([:faust]))
  expect tab.texts(css("[data-play=faust] .note")) == ["grades 7–9 · {fresh} fresh"]

  expect group(tab, "on_stage").sorted()
    == ["Doctor Faust", "Greedy Otesánek", "Princess Goldenhair", "The Fireflies"]
}

test "a click chooses one play, a tick adds another, and Back undoes each" {
  tab = open_tab("/")
  tab.click("Show The Golem")
  tab.click("Show The Golem")
  tab.click("Include R.U.R.")
  tab.reload()
  expect chosen(tab) == ["R.U.R.", "The Golem"]
  tab.back()
  expect chosen(tab) == ["The Golem"]
  tab.back()
  expect chosen(tab) == ["Kate and the Devil"]
}

test "the seasons stop at each end" {
  tab = open_tab("/?season=2031")
  tab.click("Next season")
  expect tab.is_visible("The repertoire in 2032/33") and tab.is_disabled("Next season")
  tab.type("Season", "2014/15")
  tab.click("Previous season")
  expect tab.is_disabled("Previous season") and group(tab, "before_premiere").size == 8
}

test "a mangled address shows what it can" {
  tab = open_tab("/?plays=golem.hamlet.golem&district=atlantis&season=99999999999999999999")
  expect chosen(tab) == ["The Golem"] and tab.is_visible("The repertoire in 2027/28")
  expect tab.texts(css(".districts [aria-pressed=true]")) == ["Whole town"]
}

test "every topic fits a phone" {
  tab = open_tab("/?plays=fox.sharpsight.golem.faust")
  tab.resize(360, 740)
  for topic in Topic.all {
    tab.click(topic.title)
    expect not tab.overflows_horizontally(css("html"))
  }
}

test "a phone's grid scrolls to the chosen season" {
  tab = open_blank_tab()
  tab.resize(360, 740)
  tab.visit("/")
  for season in ["2027/28", "2013/14", "2032/33"] {
    tab.type("Season", season)
    heading = tab.bounding_box("Season {season}")
    expect heading.x > 60.0 and heading.x + heading.width < 360.0
  }
}

fn is_focus_below_toolbar(tab: BrowserTab) -> Bool {
  toolbar = tab.bounding_box(css(".toolbar"))
  tab.bounding_box(css(":focus")).y >= toolbar.y + toolbar.height
}

test "the arrow keys don't take the focus behind the toolbar" {
  tab = open_tab("/")
  tab.resize(1440, 800)
  tab.press_in(css("#cell-2027-6"), "tab")
  for key in ["shift+tab", "up", "up", "up"] { tab.press(key) }
  expect tab.is_focused(css("#cell-2027-9")) and is_focus_below_toolbar(tab)
}

test "going back through any topic's controls, the focus is never behind the toolbar" {
  set_time_limit(120s)
  topic = each(Topic.all)

  // The box office has no controls until there's a plan, and few until there are answers.
  tab = if topic == :box_office {
    open_with_answers("/?topic=box_office")
  } else {
    open_tab("/?topic={topic.name}")
  }

  // At the narrower width, the toolbar takes two rows.
  tab.resize(each(1440, 700), 400)
  tab.focus(css("[role=tab][aria-selected=true]"))
  for _ in 0..2 { tab.press("tab") }
  var stops = 0
  while stops < 40 and tab.count(css("[role=tabpanel] :focus")) == 1 {
    tab.press("tab")
    stops += 1
  }

  expect stops > 10
  for _ in 0..stops {
    tab.press("shift+tab")
    expect is_focus_below_toolbar(tab)
  }
}

// Presses a key, and returns whether it took the focus to something that has a tip.
fn press_and_read_tip(tab: BrowserTab, key: Str, width: Int, height: Int) -> Bool {
  tab.press(key)
  wait(1s)
  if tab.count(css("[data-tip]:focus")) == 0 {
    expect tab.texts(role(:tooltip)) == []
    return false
  }

  expect tab.texts(role(:tooltip)) == [tab.attribute(css(":focus"), "data-tip") else ""]
  tip = tab.bounding_box(role(:tooltip))
  expect tip.x >= 0.0 and tip.x + tip.width <= F64(width)
  expect tip.y >= 0.0 and tip.y + tip.height <= F64(height)
  true
}

test "wherever a key takes the focus, its tip can be read, whether or not anything scrolled" {
  set_time_limit(120s)
  (width, height) = each((1280, 1400), (1280, 720), (1280, 260), (390, 300))
  (topic, start, keys, tips) = each(
    ("audience", "#cell-2027-6", "tab tab tab shift+tab shift+tab shift+tab up up up left", 9),
    ("rivals", "#pair-fox-fireflies", "shift+tab tab tab shift+tab", 3),
    ("rivals", "#pair-golem-robots", "tab tab tab tab", 4),
  )

  tab = open_tab("/?topic={topic}")
  tab.resize(width, height)
  tab.focus(css(start))
  var read = 0
  for key in keys.words() {
    if press_and_read_tip(tab, key, width, height) { read += 1 }
  }

  expect read == tips
}

test "clicking about at random never breaks the page" {
  set_time_limit(120s)
  open_tab("/?topic={each(Topic.all).name}").run_random_steps(40)
}

test "with a plan, each play has the share and the verdict that the plan would leave it" {
  scene = each(scenes)
  tab = scene.open("plan")
  so_far = Plan { revivals: model.sample_plan.revivals.filter(it => it.season < scene.season) }
  ledger = if scene.has_answers { model.sample_answers } else { AnswerLedger() }
  rested = model.roll(so_far, ledger: ledger)
    .filter(p => scene.district is none or scene.district == p.district)
  for play in Play.all {
    percents = calendar.seasons.map(
      season => (season, model.percent_fresh(rested.filter(p => p.season == season), [play]))
    )

    percent = model.percent_fresh(scene.classes(), [play])
    is_staged = model.sample_plan.revivals.any(it => it.play == play and it.season == scene.season)
    verdict = if is_staged { "on_stage" } else if percent >= 80 { "ready" } else { "resting" }
    expect tab.texts(css("[data-group={verdict}] [data-play={play.name}] .share")) == ["{percent}%"]
    if verdict != "resting" { continue }
    until = percents.first_where(((season, share)) => season > scene.season and share >= 80)
    wait = until.map(((season, _)) => "until {season}/{season - 1999}") else "past 2032/33"
    expect tab.texts(css("[data-play={play.name}] .note"))[0].ends_with(" · {wait}")
  }
}

test "a play that must rest past the last season comes after one that has a season to return in" {
  tab = open_tab("/?topic=plan")
  for play in [Play.devil, Play.fox] { tab.click("{play.title} in 2030/31") }
  tab.type("Season", "2031/32")
  expect group(tab, "resting") == ["Budulínek and the Fox", "Kate and the Devil"]
  expect tab.texts(css("[data-group=resting] .note"))
    == ["grades 1–2 · until 2032/33", "grades 2–6 · past 2032/33"]
}
